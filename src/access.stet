// Who may do what. A handler gets at a project only through one of these checks. To anyone else,
// the project doesn't exist.
import error
import ./state { Labeler, Project, State }

pub check Managing { pub id: Text, pub project: Project }

pub fn as_manager(state: State, user_id: Str, id: Str) -> Managing {
  claim succeeds == (state.projects.row(id) is some(project) and project.manager == user_id)
  claim if succeeds {
    result.id == id and state.projects.row(id) == some(result.project)
  }

  project = error.found(state.projects.get(id))
  if project.manager != user_id { fail error.not_found() }
  Managing { id, project }
}

pub check Labeling { pub id: Text, pub project: Project, pub member: Text, pub labeler: Labeler }

pub fn as_labeler(state: State, user_id: Str, id: Str) -> Labeling {
  claim succeeds
    == (state.projects.row(id) is some(project)
      and state.labelers.row((id, user_id)) is some(labeler)
      and labeler.is_active
      and not labeler.card.is_below_floor(project.terms))
  claim if succeeds {
    result.id == id
      and result.member == user_id
      and state.projects.row(id) == some(result.project)
      and state.labelers.row((id, user_id)) == some(result.labeler)
  }

  project = error.found(state.projects.get(id))
  labeler = error.found(state.labelers.get((id, user_id)))
  if not labeler.is_active { fail error.not_found() }
  if labeler.card.is_below_floor(project.terms) {
    fail error.forbidden("your accuracy is below this project's floor", code: "below_floor")
  }

  Labeling { id, project, member: user_id, labeler }
}

pub fn Labeling.key(self) -> (Text, Text) { (@id, @member) }
