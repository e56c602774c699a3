// The routes by which a manager chooses a project's labelers, and sees how they're doing.
import error
import json { Json }
import server/http { Request, Response, SignedIn }
import server/verbs { Verbs }
import ./access
import ./scorecard { Scorecard }
import ./state { database, Labeler, Project }
import ./terms { Name }

// This includes those who were removed, since their votes and scorecards are kept.
const max_labelers_per_project = 200

pub fn add_routes(edit router: http.Router<Text>) {
  router.read("GET /projects/:id/labelers", list)
  router.write("PUT /projects/:id/labelers/:name", add)
  router.write("DELETE /projects/:id/labelers/:name", remove)
  router.write("DELETE /projects/:id/labelers/:name/votes", disqualify)
  router.write("PUT /projects/:id/labelers/:name/votes", reinstate)
}

// Someone who is added again keeps their row, so that's no way back once they're dropped.
fn add(caller: SignedIn<Text>, request: Request, id: Str, name: Str) -> Response {
  database.write(request, caller, (state, tx) => {
    managing = access.as_manager(state, tx.user_id, id)
    member = tx.members.by_name(name) else fail error.not_found("nobody has that name")
    if member.id == managing.project.manager {
      fail error.conflict("a manager knows the answers, so can't label", code: "is_manager")
    }

    key = (managing.id, member.id)
    if state.past_managers.has(key) {
      fail error.conflict(
        "a former manager has seen the answers, so can't label",
        code: "was_manager",
      )
    }

    if not state.labelers.update(key, labeler => { labeler.is_active = true }) {
      if state.labelers.count_under(managing.id) >= max_labelers_per_project {
        fail error.conflict("the project has too many labelers", code: "too_many_labelers")
      }

      card = Scorecard(managing.project.categories.size)
      state.labelers.insert(key, Labeler { name: member.name, card })
    }

    http.empty(204)
  })
}

fn remove(caller: SignedIn<Text>, request: Request, id: Str, name: Str) -> Response {
  change_labeler(caller, request, id, name, labeler => { labeler.is_active = false })
}

fn disqualify(caller: SignedIn<Text>, request: Request, id: Str, name: Str) -> Response {
  change_labeler(caller, request, id, name, labeler => { labeler.is_disqualified = true })
}

fn reinstate(caller: SignedIn<Text>, request: Request, id: Str, name: Str) -> Response {
  change_labeler(caller, request, id, name, labeler => { labeler.is_disqualified = false })
}

// This finds a labeler who was removed too.
fn change_labeler(
  caller: SignedIn<Text>,
  request: Request,
  id: Str,
  name: Str,
  change: pure fn(edit Labeler),
) -> Response {
  database.write(request, caller, (state, tx) => {
    managing = access.as_manager(state, tx.user_id, id)
    member = error.found(tx.members.by_name(name))
    if not state.labelers.update((managing.id, member.id), change) { fail error.not_found() }
    http.empty(204)
  })
}

type Standing = on_trial | trusted | below_floor | disqualified
data Confusion { answer: Text, said: Text, times: Int }

data LabelerView {
  name: Text,
  active: Bool,
  standing: Standing,
  tests: Int,
  mistakes: Int,
  tests_left: Int,
  confusions: List<Confusion>,
}

data LabelerList is Json { labelers: List<LabelerView> }

fn list(caller: SignedIn<Text>, request: Request, id: Str) -> LabelerList {
  database.read(request, state => {
    managing = access.as_manager(state, caller.id, id)
    labelers = state.labelers.all().under(managing.id).values()
    LabelerList {
      labelers: labelers.map(
        labeler => view(managing.project, labeler, state.tests_left(managing.id, labeler))
      ),
    }
  })
}

fn view(project: Project, labeler: Labeler, tests_left: Size) -> LabelerView {
  card = labeler.card
  standing: Standing = if labeler.is_disqualified {
    :disqualified
  } else if card.is_below_floor(project.terms) {
    :below_floor
  } else if card.is_on_trial(project.terms) {
    :on_trial
  } else {
    :trusted
  }

  LabelerView {
    name: labeler.name,
    active: labeler.is_active,
    standing,
    tests: card.answered,
    mistakes: card.mistakes,
    tests_left,
    confusions: confusions(project.categories, card),
  }
}

// The commonest come first.
fn confusions(categories: [Name], card: Scorecard) -> List<Confusion> {
  var found = List<Confusion>()
  for truth, row in card.counts {
    for said, times in row {
      if said == truth or times == 0 { continue }
      found.push(Confusion { answer: categories[truth], said: categories[said], times })
    }
  }

  found.sort_by_int(confusion => -confusion.times)
  found
}
