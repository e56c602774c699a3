// The rules about texts, items and their votes. rules.stet lists them.
part of state

inline fn manager_adds_texts(before: State, after: State, user_id: Str) -> Bool {
  after.texts.all_changes(before.texts, ((id, _), was, _) => {
    was is none and before.is_manager(user_id, id)
  })
}

inline fn manager_sets_items_and_answers(before: State, after: State, user_id: Str) -> Bool {
  after.items.all_changes(before.items, ((id, _), was, now) => {
    match (was, now) {
      (none, some(item)) => item.votes.is_empty() and before.is_manager(user_id, id)
      (some(old_item), some(item)) => item.kind == old_item.kind
        or (item.is_real() == old_item.is_real() and before.is_manager(user_id, id))
      (_, none) => false
    }
  })
}

// Pages are dealt by number, so an item past a gap would never be given out.
inline fn items_have_no_gaps(before: State, after: State) -> Bool {
  after.items.all_changes(before.items, ((id, number), was, _) => {
    was is not none or (0 <= number < after.items.count_under(id) and after.texts.has((id, number)))
  })
}

inline fn votes_are_only_added(before: State, after: State, user_id: Str) -> Bool {
  after.items.all_changes(before.items, ((id, _), was, now) => {
    some(old_item) = was else return true
    some(item) = now else return false
    item.votes == old_item.votes
      or (item.votes.last() is some(vote)
        and item.votes == old_item.votes + [vote]
        and vote.labeler == user_id
        and before.may_vote(user_id, id))
  })
}
