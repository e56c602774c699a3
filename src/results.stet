// The routes by which a manager follows a project's progress, and exports its labels.
import json { Json }
import server/http { Request, SignedIn }
import server/verbs { Verbs }
import ./access { Managing }
import ./panel { Status, Verdict }
import ./state { database, State }
import ./terms { Categories, Name, Terms }

pub fn add_routes(edit router: http.Router<Text>) {
  router.with(http.Options { cpu: 2s }, group => {
    group.read("GET /projects/:id", progress)
    group.stream("GET /projects/:id/export", export)
  })
}

data Judged { number: Int, verdict: Verdict }

// Every real item, in the order that they were uploaded.
fn judge_all(state: State, managing: Managing) -> List<Judged> {
  claim every entry in result {
    state.items.row((managing.id, entry.number)) is some(item)
      and item.is_real()
      and entry.verdict == state.panel(managing.id, managing.project).judge(item.votes)
  }

  claim every number: Int {
    if state.items.row((managing.id, number)) is some(item) and item.is_real() {
      result.any(entry => entry.number == number)
    }
  }

  panel = state.panel(managing.id, managing.project)
  var judged = List<Judged>()
  for row in state.items.all().under(managing.id) {
    prove state.items.row((managing.id, row.key().1)) == some(row.value())
    item = row.value()
    if item.is_real() {
      judged.push(Judged { number: row.key().1, verdict: panel.judge(item.votes) })
    }
  }

  judged
}

data Counts { tests: Int, labeled: Int, needs_votes: Int, at_vote_limit: Int, withdrawn: Int }
data Progress is Json { id: Text, name: Text, categories: Categories, terms: Terms, items: Counts }

fn progress(caller: SignedIn<Text>, request: Request, id: Str) -> Progress {
  database.read(request, state => {
    managing = access.as_manager(state, caller.id, id)
    judged = judge_all(state, managing)
    items = Counts {
      tests: state.items.count_by(it => it.tests, managing.id),
      labeled: judged.count(item => item.verdict.status is :labeled),
      needs_votes: judged.count(item => item.verdict.status is :needs_votes),
      at_vote_limit: judged.count(item => item.verdict.status is :at_vote_limit),
      withdrawn: state.items.count_by(it => it.withdrawn, managing.id),
    }

    project = managing.project
    Progress { id, name: project.name, categories: project.categories, terms: project.terms, items }
  })
}

type Percentage = Decimal(2)

// An unresolved item has no `label`, so that its best guess can't be taken for one.
data Exported {
  id: Int,
  text: Text,
  status: Status,
  label: Text?,
  best_guess: Text?,
  confidence: Percentage?,
  votes: Int,
}

Exported is Json { writes_null = true }

fn exported(categories: [Name], item: Judged, text: Str) -> Exported {
  claim (result.label is not none)
    == (item.verdict.status is :labeled and item.verdict.guess is not none)
  claim if result.label is some(label) {
    item.verdict.guess is some(guess) and label == categories[guess.category]
  }

  Verdict { status, guess, votes } = item.verdict
  best_guess: Text? = guess.map(best => copy categories[best.category])
  Exported {
    id: item.number,
    text,
    status,
    label: if status is :labeled { best_guess } else { none },
    best_guess,
    confidence: guess.map(best => Percentage.units(best.confidence)),
    votes,
  }
}

// The verdicts all come from one moment. The texts are most of the size and never change, so each
// is read as it's sent.
fn export(caller: SignedIn<Text>, edit out: http.Stream, request: Request, id: Str) {
  (categories, judged) = database.read(request, state => {
    managing = access.as_manager(state, caller.id, id)
    (copy managing.project.categories, judge_all(state, managing))
  })

  out.send_with(http.json(200, ""), to => {
    for (opening, is_labeled) in [(`{"labeled":[`, true), (`],"unresolved":[`, false)] {
      to.add(opening)
      for position, item in judged.filter(item => (item.verdict.status is :labeled) == is_labeled) {
        if position > 0 { to.add(",") }
        text = database.state().text(id, item.number)
        to.add(json.encode(exported(categories, item, text)))
      }
    }

    to.add("]}")
  })
}
