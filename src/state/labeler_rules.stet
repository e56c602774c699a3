// The rules about who labels for a project. rules.stet lists them.
part of state

inline fn manager_picks_labelers(before: State, after: State, user_id: Str) -> Bool {
  after.labelers.all_changes(before.labelers, ((id, _), was, now) => {
    was?.is_active == now?.is_active or before.is_manager(user_id, id)
  })
}

// Other rules keep their votes. So undoing it loses nothing, and adding them can't undo it.
inline fn manager_disqualifies(before: State, after: State, user_id: Str) -> Bool {
  after.labelers.all_changes(before.labelers, ((id, _), was, now) => {
    some(labeler) = now else return true
    some(old_labeler) = was else return not labeler.is_disqualified
    labeler.is_disqualified == old_labeler.is_disqualified
      or (before.is_manager(user_id, id)
        and labeler == Labeler { ..old_labeler, is_disqualified: labeler.is_disqualified })
  })
}

// They know which items are tests. A removed labeler may become the manager, but stays removed.
inline fn manager_is_no_labeler(before: State, after: State) -> Bool {
  manager_is_not_added = after.labelers.all_changes(before.labelers, ((id, member), was, now) => {
    is_added = was is none or (was?.is_active == false and now?.is_active == true)
    not is_added or not (after.is_manager(member, id) or after.past_managers.has((id, member)))
  })

  labeler_is_not_named = after.projects.all_changes(before.projects, (id, was, now) => {
    (some(_), some(project)) = (was, now) else return true
    not after.is_labeler(project.manager, id)
  })

  manager_is_not_added and labeler_is_not_named
}
