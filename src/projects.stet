// The routes for creating projects and finding them.
import error
import json { Json }
import server/http { Created, Reply, Request, Response, SignedIn }
import server/verbs { Verbs }
import ./state { database, Project, State }
import ./terms { Categories, Name, Terms }

const max_projects_per_manager = 100

pub fn add_routes(edit router: http.Router<Text>) {
  router.read("GET /projects", list)
  router.write("POST /projects", create)
}

// A project counts for whoever manages it now.
pub fn is_at_limit(state: State, member: Str) -> Bool {
  state.projects.count_by(it => it.manager, member) >= max_projects_per_manager
}

data NewProject is Json { name: Name, categories: Categories, terms: Terms = Terms {} }
data ProjectView is Json { id: Text, name: Text, categories: Categories, terms: Terms }

fn create(caller: SignedIn<Text>, request: Request, new: NewProject) -> Response {
  database.write(request, caller, (state, tx) => {
    if is_at_limit(state, tx.user_id) {
      fail error.conflict("you have too many projects", code: "too_many_projects")
    }

    id = tx.new_id()
    NewProject { name, categories, terms } = new
    state.projects.insert(id, Project { manager: tx.user_id, name, categories, terms })
    Created(ProjectView { id, name, categories, terms }).respond()
  })
}

data Listed { id: Text, name: Text }
data ProjectList is Json { managing: List<Listed>, labeling: List<Listed> }

fn list(caller: SignedIn<Text>, request: Request) -> ProjectList {
  database.read(request, state => {
    managed = state.projects.all_with_key(it => it.manager, caller.id).keys()
    joined = state.labelers.all_with_key(it => it.active_member, caller.id).keys()
    ProjectList {
      managing: managed.map(id => listed(state, id)),
      labeling: joined.map(((id, _)) => listed(state, id)),
    }
  })
}

fn listed(state: State, id: Str) -> Listed {
  project = state.projects.get(id) else panic("a project is never removed")
  Listed { id, name: project.name }
}
