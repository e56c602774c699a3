// The rules that together make each scorecard the tally of its labeler's votes on tests. rules.stet
// lists them.
part of state

inline fn labelers_start_blank(before: State, after: State) -> Bool {
  after.labelers.all_changes(before.labelers, ((id, _), was, now) => {
    (none, some(labeler)) = (was, now) else return true
    labeler.card.answered == 0
      and labeler.real_votes == 0
      and labeler.card.counts.size == after.projects.get(id)?.categories.size
  })
}

// So someone who is below the floor can't work their way back.
inline fn scorecards_are_kept(before: State, after: State, user_id: Str) -> Bool {
  after.labelers.all_changes(before.labelers, ((id, member), was, now) => {
    was is none
      or was?.card == now?.card
      or (now is not none and member == user_id and before.may_vote(member, id))
      or (now is not none and is_due_rescoring(before, after, id, member))
  })
}

inline fn pages_are_new_work(before: State, after: State) -> Bool {
  after.labelers.all_changes(before.labelers, ((id, member), was, now) => {
    some(page) = now?.page else return true
    was?.page == page
      or (page.numbers.all(number => page.numbers.count(other => other == number) == 1)
        and page.numbers.all(number => after.opinion(id, number, member).said is none))
  })
}

inline fn votes_end_a_page(before: State, after: State, user_id: Str) -> Bool {
  after.items.all_changes(before.items, ((id, number), was, now) => {
    was is none
      or was?.votes == now?.votes
      or (before.page(id, user_id) is some(page)
        and page.numbers.has(number)
        and after.page(id, user_id) != page)
  })
}

inline fn pages_are_scored(before: State, after: State) -> Bool {
  after.labelers.all_changes(before.labelers, ((id, member), was, now) => {
    (some(old_labeler), some(labeler)) = (was, now) else return true
    if old_labeler.page is some(page) and labeler.page != page {
      opinions = page.numbers.map(number => after.opinion(id, number, member))
      opinions.all(opinion => opinion.said is not none)
        and is_scored(old_labeler, labeler, opinions)
    } else {
      labeler.real_votes == old_labeler.real_votes
        and (labeler.card == old_labeler.card or is_due_rescoring(before, after, id, member))
    }
  })
}

// No other item may change with it, or one rescoring could be passed off as two.
inline fn voters_are_rescored(before: State, after: State) -> Bool {
  after.items.all_changes(before.items, (key, was, now) => {
    (some(old_item), some(item)) = (was, now) else return true
    if item.answer() == old_item.answer() { return true }
    after.items.all_changes(before.items, (other, _, _) => other == key)
      and item.votes == old_item.votes
      and item.votes.all(vote => {
        before.labelers.get((key.0, vote.labeler)) is some(old_labeler)
          and after.labelers.get((key.0, vote.labeler)) is some(labeler)
          and is_rescored(
            old_labeler.card,
            labeler.card,
            vote.said,
            old_item.answer(),
            item.answer(),
          )
      })
  })
}

// A rule asks this for each vote, so it doesn't copy the scorecard, as `get` would.
fn State.page(self, project_id: Str, member: Str) -> Page? {
  try @labelers.read((project_id, member), labeler => copy labeler.page)
}

// What a labeler said of one item, and its answer if it's a test that's in use.
pub data Opinion { is_real: Bool, answer: Category?, said: Category? }

pub fn State.opinion(self, project_id: Str, number: Int, member: Str) -> Opinion {
  item = @items.get((project_id, number))
    else return Opinion { is_real: false, answer: none, said: none }
  Opinion {
    is_real: item.is_real(),
    answer: item.answer(),
    said: item.votes.first_where(vote => vote.labeler == member)?.said,
  }
}

// Whether `now` is `was` with just these opinions added. This doesn't call `Scorecard.record`, or a
// slip there would be in the rule too.
pub fn is_scored(was: Labeler, now: Labeler, opinions: [Opinion]) -> Bool {
  size = was.card.counts.size
  now.real_votes == was.real_votes + opinions.count(opinion => opinion.is_real)
    and now.card.counts.size == size
    and every truth in 0..size {
      if opinions.any(opinion => opinion.answer == truth) {
        every said in 0..size {
          now.card.counts[truth][said]
            == was.card.counts[truth][said]
              + opinions.count(opinion => opinion.answer == truth and opinion.said == said)
        }
      } else {
        now.card.counts[truth] == was.card.counts[truth]
      }
    }
}

// Whether `now` is `was` with one vote moved from a test's old answer to its new one. Like
// `is_scored`, this calls none of the code that it checks.
pub fn is_rescored(
  was: Scorecard,
  now: Scorecard,
  said: Category,
  from: Category?,
  to: Category?,
) -> Bool {
  size = was.counts.size
  now.counts.size == size and every t in 0..size {
    every s in 0..size {
      now.counts[t][s] - was.counts[t][s]
        == if s == said { Int(to == t) - Int(from == t) } else { 0 }
    }
  }
}

// Whether this change has altered the answer of a test that `member` had voted on.
fn is_due_rescoring(before: State, after: State, project_id: Str, member: Str) -> Bool {
  not after.items.all_changes(before.items, ((id, _), was, now) => {
    (some(old_item), some(item)) = (was, now) else return true
    id != project_id or item.answer() == old_item.answer() or not old_item.has_vote_by(member)
  })
}
