// The routes by which a manager follows a project's progress, and exports its labels.
import json { Json }
import server/http { Request, SignedIn }
import server/verbs { Verbs }
import ./access { Managing }
import ./panel { Verdict }
import ./state { database, State }
import ./terms { Categories, Category, Name, Terms }

pub fn add_routes(edit router: http.Router<Text>) {
  router.with(http.Options { cpu: 2s }, group => {
    group.read("GET /projects/:id", progress)
    group.stream("GET /projects/:id/export", export)
  })
}

data Judged { number: Int, verdict: Verdict, settled_as: Category? }

type Status = labeled | settled | needs_votes | at_vote_limit

fn Judged.status(self) -> Status {
  if @settled_as is not none { return :settled }
  match @verdict.status {
    :labeled => :labeled
    :needs_votes => :needs_votes
    :at_vote_limit => :at_vote_limit
  }
}

fn Judged.has_label(self) -> Bool { @status() is :labeled | :settled }

// Every real item, in the order that they were uploaded.
fn judge_all(state: State, managing: Managing) -> List<Judged> {
  claim every entry in result {
    state.items.row((managing.id, entry.number)) is some(item)
      and item.is_real()
      and entry.settled_as == item.settled_as()
      and entry.verdict == state.panel(managing.id, managing.project).judge(item.votes)
  }

  claim every number: Int {
    if state.items.row((managing.id, number)) is some(item) and item.is_real() {
      result.any(entry => entry.number == number)
    }
  }

  panel = state.panel(managing.id, managing.project)
  var judged = List<Judged>()
  for row in state.items.all().under(managing.id) {
    prove state.items.row((managing.id, row.key().1)) == some(row.value())
    item = row.value()
    if item.is_real() {
      judged.push(Judged {
        number: row.key().1,
        verdict: panel.judge(item.votes),
        settled_as: item.settled_as(),
      })
    }
  }

  judged
}

data Counts {
  tests: Int,
  labeled: Int,
  needs_votes: Int,
  at_vote_limit: Int,
  settled: Int,
  withdrawn: Int,
}

data Progress is Json {
  id: Text,
  name: Text,
  categories: Categories,
  terms: Terms,
  items: Counts,
  out_of_tests: Int,
}

fn progress(caller: SignedIn<Text>, request: Request, id: Str) -> Progress {
  database.read(request, state => {
    managing = access.as_manager(state, caller.id, id)
    judged = judge_all(state, managing)
    items = Counts {
      tests: state.items.count_by(it => it.tests, managing.id),
      labeled: judged.count(item => item.status() is :labeled),
      needs_votes: judged.count(item => item.status() is :needs_votes),
      at_vote_limit: judged.count(item => item.status() is :at_vote_limit),
      settled: judged.count(item => item.status() is :settled),
      withdrawn: state.items.count_by(it => it.withdrawn, managing.id),
    }

    project = managing.project
    Progress {
      id,
      name: project.name,
      categories: project.categories,
      terms: project.terms,
      items,
      out_of_tests: count_out_of_tests(state, managing),
    }
  })
}

fn count_out_of_tests(state: State, managing: Managing) -> Size {
  state.labelers.all().under(managing.id).values().count(labeler => {
    labeler.is_at_work(managing.project.terms) and state.tests_left(managing.id, labeler) == 0
  })
}

type Percentage = Decimal(2)

// An unresolved item has no `label`, so that its best guess can't be taken for one.
data Exported {
  id: Int,
  text: Text,
  status: Status,
  label: Text?,
  best_guess: Text?,
  confidence: Percentage?,
  votes: Int,
}

Exported is Json { writes_null = true }

fn exported(categories: [Name], item: Judged, text: Str) -> Exported {
  claim if item.settled_as is some(answer) {
    result.status is :settled and result.label == categories[answer] and result.confidence is none
  } else {
    (result.label is not none)
        == (item.verdict.status is :labeled and item.verdict.guess is not none)
      and if result.label is some(label) {
        item.verdict.guess is some(guess) and label == categories[guess.category]
      }
  }

  Verdict { guess, votes, .. } = item.verdict
  status = item.status()
  best_guess: Text? = guess.map(best => copy categories[best.category])
  settled_as: Text? = item.settled_as.map(answer => copy categories[answer])
  Exported {
    id: item.number,
    text,
    status,
    label: if status is :labeled { best_guess } else { settled_as },
    best_guess,
    confidence: if status is :settled {
      none
    } else {
      guess.map(best => Percentage.units(best.confidence))
    },
    votes,
  }
}

// The verdicts all come from one moment. The texts are most of the size and never change, so each
// is read as it's sent.
fn export(caller: SignedIn<Text>, edit out: http.Stream, request: Request, id: Str) {
  (categories, judged) = database.read(request, state => {
    managing = access.as_manager(state, caller.id, id)
    (copy managing.project.categories, judge_all(state, managing))
  })

  out.send_with(http.json(200, ""), to => {
    for (opening, is_labeled) in [(`{"labeled":[`, true), (`],"unresolved":[`, false)] {
      to.add(opening)
      for position, item in judged.filter(item => item.has_label() == is_labeled) {
        if position > 0 { to.add(",") }
        text = database.state().text(id, item.number)
        to.add(json.encode(exported(categories, item, text)))
      }
    }

    to.add("]}")
  })
}
