// The route by which a manager hands a project to another member.
import error
import server/http { Request, Response, SignedIn }
import server/verbs { Verbs }
import ./access { Managing }
import ./projects
import ./state { database, State }

pub fn add_routes(edit router: http.Router<Text>) {
  router.write("PUT /projects/:id/manager/:name", put_manager)
}

fn put_manager(caller: SignedIn<Text>, request: Request, id: Str, name: Str) -> Response {
  database.write(request, caller, (state, tx) => {
    managing = access.as_manager(state, tx.user_id, id)
    member = tx.members.by_name(name) else fail error.not_found("nobody has that name")
    hand_over(edit state, managing, member.id)
    http.empty(204)
  })
}

fn hand_over(edit state: State, managing: Managing, member: Str) {
  proved require state.projects.row(managing.id) == some(managing.project)

  // Anyone may be named, unless they label for the project or have 100 others.
  claim succeeds
    == (member == managing.project.manager
      or ((old state).labelers.row((managing.id, member))?.is_active != true
        and (old state).projects.count_by(it => it.manager, member) < 100))
  claim if succeeds { state.projects.row(managing.id)?.manager == member }

  // The manager gives away no other project, and nobody is taken past the limit.
  claim state.projects.differs_only_at((old state).projects, managing.id)
  claim every anyone: Text {
    state.projects.count_by(it => it.manager, anyone)
      <= max((old state).projects.count_by(it => it.manager, anyone), 100)
  }

  if member == managing.project.manager { return }
  if projects.is_at_limit(state, member) {
    fail error.conflict("that member has too many projects", code: "too_many_projects")
  }

  if state.is_labeler(member, managing.id) {
    fail error.conflict("a manager can't be a labeler, so remove them first", code: "is_labeler")
  }

  state.past_managers.put((managing.id, managing.project.manager), ())
  _ = state.projects.update(managing.id, project => { project.manager = member })
}
