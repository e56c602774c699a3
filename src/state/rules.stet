// The rules that every change to the stored data has to pass.
part of state

pub State is saved_state.Stored {
  keeps_members = true

  fn rules(before: State, after: State, edit tx: Tx) {
    // A new table won't compile until it's listed here.
    State { projects, labelers, past_managers, items, texts } = after

    // Votes refer to categories by position, and a lower floor would bring dropped votes back.
    projects_are_fixed = projects.all_changes(before.projects, (_, was, now) => {
      some(old_project) = was else return true
      now is some(project) and project == Project { ..old_project, manager: project.manager }
    })

    kept_projects_are_fixed =
      tx.keeps_rule("nothing about a project changes but its manager", projects_are_fixed)
    proved require kept_projects_are_fixed

    manager_hands_over = projects.all_changes(before.projects, (_, was, now) => {
      match (was, now) {
        (none, some(project)) => project.manager == tx.user_id
        (some(old_project), _) => old_project.manager == tx.user_id
        (none, none) => true
      }
    })

    kept_manager_hands_over = tx.keeps_rule(
      "a project's manager is whoever created it, or was handed it by the last one",
      manager_hands_over,
    )
    proved require kept_manager_hands_over

    // Labels are worked out from these tables and the terms, so they stay as they were too.
    handover_is_alone = projects.all_old_rows(before.projects, _ => {
      labelers.all_changes(before.labelers, (_, _, _) => false)
        and items.all_changes(before.items, (_, _, _) => false)
        and texts.all_changes(before.texts, (_, _, _) => false)
    })

    kept_handover_is_alone =
      tx.keeps_rule("a handover changes no labeler, item or text", handover_is_alone)
    proved require kept_handover_is_alone

    handovers_are_recorded = projects.all_changes(before.projects, (id, was, now) => {
      (some(old_project), some(project)) = (was, now) else return true
      project.manager == old_project.manager or past_managers.has((id, old_project.manager))
    })

    records_are_handovers = past_managers.all_changes(
      before.past_managers,
      ((id, member), _, now) => {
        now is not none and before.is_manager(member, id) and not after.is_manager(member, id)
      },
    )

    past_managers_are_exact = handovers_are_recorded and records_are_handovers
    kept_past_managers_are_exact = tx.keeps_rule(
      "the past managers are just those who have handed the project over",
      past_managers_are_exact,
    )
    proved require kept_past_managers_are_exact

    manager_picks_labelers = labelers.all_changes(before.labelers, ((id, _), was, now) => {
      was?.is_active == now?.is_active or before.is_manager(tx.user_id, id)
    })

    kept_manager_picks_labelers =
      tx.keeps_rule("only the manager adds or removes a labeler", manager_picks_labelers)
    proved require kept_manager_picks_labelers

    // Other rules keep their votes. So undoing it loses nothing, and adding them can't undo it.
    manager_disqualifies = labelers.all_changes(before.labelers, ((id, _), was, now) => {
      some(labeler) = now else return true
      some(old_labeler) = was else return not labeler.is_disqualified
      labeler.is_disqualified == old_labeler.is_disqualified
        or (before.is_manager(tx.user_id, id)
          and labeler == Labeler { ..old_labeler, is_disqualified: labeler.is_disqualified })
    })

    kept_manager_disqualifies = tx.keeps_rule(
      "only the manager disqualifies a labeler or undoes it, and nothing else of theirs changes",
      manager_disqualifies,
    )
    proved require kept_manager_disqualifies

    // They know which items are tests. A removed labeler may become the manager, but stays removed.
    manager_is_not_added = labelers.all_changes(before.labelers, ((id, member), was, now) => {
      is_added = was is none or (was?.is_active == false and now?.is_active == true)
      not is_added or not (after.is_manager(member, id) or past_managers.has((id, member)))
    })

    labeler_is_not_named = projects.all_changes(before.projects, (id, was, now) => {
      (some(_), some(project)) = (was, now) else return true
      not after.is_labeler(project.manager, id)
    })

    manager_is_no_labeler = manager_is_not_added and labeler_is_not_named
    kept_manager_is_no_labeler =
      tx.keeps_rule("a manager can't be their own labeler, then or later", manager_is_no_labeler)
    proved require kept_manager_is_no_labeler

    // So someone who is below the floor can't work their way back.
    scorecards_are_kept = labelers.all_changes(before.labelers, ((id, member), was, now) => {
      was is none
        or was?.card == now?.card
        or (now is not none and member == tx.user_id and before.may_vote(member, id))
        or (now is not none and is_due_rescoring(before, after, id, member))
    })

    kept_scorecards_are_kept = tx.keeps_rule(
      "only a labeler's own answers, or a change to a test that they met, change their scorecard",
      scorecards_are_kept,
    )
    proved require kept_scorecards_are_kept

    manager_adds_texts = texts.all_changes(before.texts, ((id, _), was, _) => {
      was is none and before.is_manager(tx.user_id, id)
    })

    kept_manager_adds_texts =
      tx.keeps_rule("only the manager adds a text, and it never changes", manager_adds_texts)
    proved require kept_manager_adds_texts

    manager_adds_items = items.all_changes(before.items, ((id, _), was, now) => {
      match (was, now) {
        (none, some(item)) => item.votes.is_empty() and before.is_manager(tx.user_id, id)
        (some(old_item), some(item)) => item.kind == old_item.kind
          or (item.is_real() == old_item.is_real() and before.is_manager(tx.user_id, id))
        (_, none) => false
      }
    })

    kept_manager_adds_items = tx.keeps_rule(
      "only the manager adds an item or changes its answer, and it stays real or a test",
      manager_adds_items,
    )
    proved require kept_manager_adds_items

    // Pages are dealt by number, so an item past a gap would never be given out.
    items_have_no_gaps = items.all_changes(before.items, ((id, number), was, _) => {
      was is not none or (0 <= number < items.count_under(id) and texts.has((id, number)))
    })

    kept_items_have_no_gaps =
      tx.keeps_rule("a new item has a text, and leaves no gap in the numbers", items_have_no_gaps)
    proved require kept_items_have_no_gaps

    votes_are_only_added = items.all_changes(before.items, ((id, _), was, now) => {
      some(old_item) = was else return true
      some(item) = now else return false
      item.votes == old_item.votes
        or (item.votes.last() is some(vote)
          and item.votes == old_item.votes + [vote]
          and vote.labeler == tx.user_id
          and before.may_vote(tx.user_id, id))
    })

    kept_votes_are_only_added = tx.keeps_rule(
      "a vote is added only by its own labeler, and never changes",
      votes_are_only_added,
    )
    proved require kept_votes_are_only_added

    // The next five rules together make each scorecard the tally of its labeler's votes on tests.
    pages_are_new_work = labelers.all_changes(before.labelers, ((id, member), was, now) => {
      some(page) = now?.page else return true
      was?.page == page
        or (page.numbers.all(number => page.numbers.count(other => other == number) == 1)
          and page.numbers.all(number => after.opinion(id, number, member).said is none))
    })

    kept_pages_are_new_work = tx.keeps_rule(
      "a new page has nothing twice, and nothing that its labeler has voted on",
      pages_are_new_work,
    )
    proved require kept_pages_are_new_work

    votes_end_a_page = items.all_changes(before.items, ((id, number), was, now) => {
      was is none
        or was?.votes == now?.votes
        or (before.page(id, tx.user_id) is some(page)
          and page.numbers.has(number)
          and after.page(id, tx.user_id) != page)
    })

    kept_votes_end_a_page = tx.keeps_rule(
      "a vote is for an item on its labeler's page, and ends that page",
      votes_end_a_page,
    )
    proved require kept_votes_end_a_page

    pages_are_scored = labelers.all_changes(before.labelers, ((id, member), was, now) => {
      (some(old_labeler), some(labeler)) = (was, now) else return true
      if old_labeler.page is some(page) and labeler.page != page {
        opinions = page.numbers.map(number => after.opinion(id, number, member))
        opinions.all(opinion => opinion.said is not none)
          and is_scored(old_labeler, labeler, opinions)
      } else {
        labeler.real_votes == old_labeler.real_votes
          and (labeler.card == old_labeler.card or is_due_rescoring(before, after, id, member))
      }
    })

    kept_pages_are_scored = tx.keeps_rule(
      "a page ends only when it's all answered, and just those votes are scored",
      pages_are_scored,
    )
    proved require kept_pages_are_scored

    // No other item may change with it, or one rescoring could be passed off as two.
    voters_are_rescored = items.all_changes(before.items, (key, was, now) => {
      (some(old_item), some(item)) = (was, now) else return true
      if item.answer() == old_item.answer() { return true }
      items.all_changes(before.items, (other, _, _) => other == key)
        and item.votes == old_item.votes
        and item.votes.all(vote => {
          before.labelers.get((key.0, vote.labeler)) is some(old_labeler)
            and labelers.get((key.0, vote.labeler)) is some(labeler)
            and is_rescored(
              old_labeler.card,
              labeler.card,
              vote.said,
              old_item.answer(),
              item.answer(),
            )
        })
    })

    kept_voters_are_rescored = tx.keeps_rule(
      "one test's answer changes at a time, and each vote on it is scored again",
      voters_are_rescored,
    )
    proved require kept_voters_are_rescored

    labelers_start_blank = labelers.all_changes(before.labelers, ((id, _), was, now) => {
      (none, some(labeler)) = (was, now) else return true
      labeler.card.answered == 0
        and labeler.real_votes == 0
        and labeler.card.counts.size == projects.get(id)?.categories.size
    })

    kept_labelers_start_blank =
      tx.keeps_rule("a new labeler has a blank scorecard", labelers_start_blank)
    proved require kept_labelers_start_blank
  }
}

// This is for rules and claims, and routes use `access.as_labeler`. It doesn't call
// `Labeler.is_dropped`, or a slip there would be in its check too.
pub fn State.may_vote(self, user_id: Str, project_id: Str) -> Bool {
  @projects.get(project_id) is some(project)
    and @labelers.get((project_id, user_id)) is some(labeler)
    and labeler.is_active
    and not labeler.is_disqualified
    and not labeler.card.is_below_floor(project.terms)
}

fn State.is_manager(self, user_id: Str, project_id: Str) -> Bool {
  @projects.get(project_id) is some(project) and project.manager == user_id
}

// A rule asks this for each vote, so it doesn't copy the scorecard, as `get` would.
fn State.page(self, project_id: Str, member: Str) -> Page? {
  try @labelers.read((project_id, member), labeler => copy labeler.page)
}

// What a labeler said of one item, and its answer if it's a test that's in use.
pub data Opinion { is_real: Bool, answer: Category?, said: Category? }

pub fn State.opinion(self, project_id: Str, number: Int, member: Str) -> Opinion {
  item = @items.get((project_id, number))
    else return Opinion { is_real: false, answer: none, said: none }
  Opinion {
    is_real: item.is_real(),
    answer: item.answer(),
    said: item.votes.first_where(vote => vote.labeler == member)?.said,
  }
}

// Whether `now` is `was` with just these opinions added. This doesn't call `Scorecard.record`, or a
// slip there would be in the rule too.
pub fn is_scored(was: Labeler, now: Labeler, opinions: [Opinion]) -> Bool {
  size = was.card.counts.size
  now.real_votes == was.real_votes + opinions.count(opinion => opinion.is_real)
    and now.card.counts.size == size
    and every truth in 0..size {
      if opinions.any(opinion => opinion.answer == truth) {
        every said in 0..size {
          now.card.counts[truth][said]
            == was.card.counts[truth][said]
              + opinions.count(opinion => opinion.answer == truth and opinion.said == said)
        }
      } else {
        now.card.counts[truth] == was.card.counts[truth]
      }
    }
}

// Whether `now` is `was` with one vote moved from a test's old answer to its new one. Like
// `is_scored`, this calls none of the code that it checks.
pub fn is_rescored(
  was: Scorecard,
  now: Scorecard,
  said: Category,
  from: Category?,
  to: Category?,
) -> Bool {
  size = was.counts.size
  now.counts.size == size and every t in 0..size {
    every s in 0..size {
      now.counts[t][s] - was.counts[t][s]
        == if s == said { Int(to == t) - Int(from == t) } else { 0 }
    }
  }
}

// Whether this change has altered the answer of a test that `member` had voted on.
fn is_due_rescoring(before: State, after: State, project_id: Str, member: Str) -> Bool {
  not after.items.all_changes(before.items, ((id, _), was, now) => {
    (some(old_item), some(item)) = (was, now) else return true
    id != project_id or item.answer() == old_item.answer() or not old_item.has_vote_by(member)
  })
}
