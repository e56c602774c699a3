// Who may do what. A handler gets at a project only through one of these checks. To anyone else,
// the project doesn't exist.
import error
import ./state { Project, State }

pub check Managing { pub id: Text, pub project: Project }

pub fn as_manager(state: State, user_id: Str, id: Str) -> Managing {
  claim succeeds == (state.projects.row(id) is some(project) and project.manager == user_id)
  claim if succeeds { result.id == id }

  project = error.found(state.projects.get(id))
  if project.manager != user_id { fail error.not_found() }
  Managing { id, project }
}
