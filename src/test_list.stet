// The route by which a manager sees how each test was answered, so as to find those that are wrong.
import json { Json }
import server/http { Request, SignedIn }
import server/verbs { Verbs }
import ./access { Managing }
import ./item { Item }
import ./state { database, State }
import ./terms { Category, Name }

pub fn add_routes(edit router: http.Router<Text>) {
  router.with(http.Options { cpu: 2s }, group => group.stream("GET /projects/:id/tests", list))
}

// `times` has the number of votes for each category, whoever cast them.
data Tally { number: Int, answer: Category?, times: List<Int>, mistakes: Int }

fn tally(number: Int, item: Item, category_count: Size) -> Tally {
  var times = List.filled(category_count, 0)
  for vote in item.votes { times[vote.said] += 1 }
  mistakes = if item.answer() is some(answer) { item.votes.size - times[answer] } else { 0 }
  Tally { number, answer: item.answer(), times, mistakes }
}

fn tally_all(state: State, managing: Managing) -> List<Tally> {
  var tallies = List<Tally>()
  for row in state.items.all().under(managing.id) {
    item = row.value()
    if not item.is_real() {
      tallies.push(tally(row.key().1, item, managing.project.categories.size))
    }
  }

  tallies.sort_by(test => (-test.mistakes, test.number))
  tallies
}

data Said { category: Text, times: Int }
data TestView { id: Int, text: Text, answer: Text?, votes: Int, mistakes: Int, said: List<Said> }

TestView is Json { writes_null = true }

fn view(categories: [Name], test: Tally, text: Str) -> TestView {
  var said = List<Said>()
  for category, times in test.times {
    if times > 0 { said.push(Said { category: categories[category], times }) }
  }

  said.sort_by_int(entry => -entry.times)  // Ties stay in the project's order.
  TestView {
    id: test.number,
    text,
    answer: test.answer.map(answer => copy categories[answer]),
    votes: test.times.sum(),
    mistakes: test.mistakes,
    said,
  }
}

// As in the export, the counts all come from one moment, and each text is read as it's sent.
fn list(caller: SignedIn<Text>, edit out: http.Stream, request: Request, id: Str) {
  (categories, tallies) = database.read(request, state => {
    managing = access.as_manager(state, caller.id, id)
    (copy managing.project.categories, tally_all(state, managing))
  })

  out.send_with(http.json(200, ""), to => {
    to.add(`{"tests":[`)
    for position, test in tallies {
      if position > 0 { to.add(",") }
      to.add(json.encode(view(categories, test, database.state().text(id, test.number))))
    }

    to.add("]}")
  })
}
