// The rules about projects and their managers. rules.stet lists them.
part of state

// Votes refer to categories by position, and a lower floor would bring dropped votes back.
inline fn only_the_manager_is_replaced(before: State, after: State) -> Bool {
  after.projects.all_changes(before.projects, (_, was, now) => {
    some(old_project) = was else return true
    now is some(project) and project == Project { ..old_project, manager: project.manager }
  })
}

inline fn manager_hands_over(before: State, after: State, user_id: Str) -> Bool {
  after.projects.all_changes(before.projects, (_, was, now) => {
    match (was, now) {
      (none, some(project)) => project.manager == user_id
      (some(old_project), _) => old_project.manager == user_id
      (none, none) => true
    }
  })
}

// Labels are worked out from these tables and the terms, so they stay as they were too.
inline fn handover_is_alone(before: State, after: State) -> Bool {
  after.projects.all_old_rows(before.projects, _ => {
    after.labelers.all_changes(before.labelers, (_, _, _) => false)
      and after.items.all_changes(before.items, (_, _, _) => false)
      and after.texts.all_changes(before.texts, (_, _, _) => false)
  })
}

inline fn past_managers_are_exact(before: State, after: State) -> Bool {
  handovers_are_recorded = after.projects.all_changes(before.projects, (id, was, now) => {
    (some(old_project), some(project)) = (was, now) else return true
    project.manager == old_project.manager or after.past_managers.has((id, old_project.manager))
  })

  records_are_handovers = after.past_managers.all_changes(
    before.past_managers,
    ((id, member), _, now) => {
      now is not none and before.is_manager(member, id) and not after.is_manager(member, id)
    },
  )

  handovers_are_recorded and records_are_handovers
}
