// What the routes look up in the stored data.
part of state

pub fn State.item(self, project_id: Str, number: Int) -> Item {
  @items.get((project_id, number)) else panic("an item is never removed")
}

pub fn State.text(self, project_id: Str, number: Int) -> Text {
  @texts.get((project_id, number)) else panic("a text is never removed")
}

// A scorecard counts each vote on a test that's in use, and no other.
pub fn State.tests_left(self, project_id: Str, labeler: Labeler) -> Size {
  @items.count_by(it => it.tests, project_id) - labeler.card.answered
}

// Labelers who were removed are on it too, since their work still counts.
pub fn State.panel(self, project_id: Str, project: Project) -> Panel {
  claim result.terms == project.terms
  claim every member: Text {
    result.has(member)
      == (@labelers.row((project_id, member)) is some(labeler)
        and not labeler.is_disqualified
        and not labeler.card.is_below_floor(project.terms))
  }

  var cards = Map<Text, Scorecard>()
  rows = @labelers.all().under(project_id).to_list()
  prove every (key, labeler) in rows { key.0 == project_id and @labelers.row(key) == some(labeler) }
  for at, (key, labeler) in rows {
    invariant every member, card in cards {
      @labelers.row((project_id, member)) is some(row)
        and not row.is_dropped(project.terms)
        and identical(row.card, card)
    }

    invariant every i in 0..at {
      rows[i].1.is_dropped(project.terms) or cards.has(rows[i].0.1)
    }

    if not labeler.is_dropped(project.terms) { cards[key.1] = labeler.card }
  }

  Panel(project.terms, project.categories.size, cards)
}

// Someone who is dropped still is one, since the manager can bring them back.
pub fn State.is_labeler(self, user_id: Str, project_id: Str) -> Bool {
  @labelers.get((project_id, user_id)) is some(labeler) and labeler.is_active
}
