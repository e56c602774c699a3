// Compares the whole server with a slow model, which keeps only a list of the answers that were
// given, and works everything out from that as README.md describes it.
import json { Json }
import random
import server/scenarios { kill, start, wait }
import ./clients {
  Given, answer, hire, is_test, mistake, new_project, sign_up, take_page, truth, upload,
  with_server,
}
import ./exact { Ballot, TestAnswer }

const terms = `{"min_confidence":80,"vote_limit":2,"accuracy_floor":60,"trial_tests":4}`
const categories: List<Text> = ["cat", "dog", "fox"]
const item_count = 14
const test_count = 9

data Said { who: Int, text: Text, label: Text }

fn tests_of(history: [Said], who: Int) -> List<Said> {
  history.filter(said => said.who == who and is_test(said.text))
}

fn is_dropped(history: [Said], who: Int) -> Bool {
  tests = tests_of(history, who)
  to_come = max(4 - tests.size, 0)
  right = tests.count(said => said.label == truth(said.text))
  F64(right + to_come) / F64(tests.size + to_come) < 0.6
}

fn chance(history: [Said], vote: Said, category: Str) -> F64 {
  tests = tests_of(history, vote.who)
  right = tests.count(said => said.label == truth(said.text))
  accuracy = (F64(right) + 2.0 / 3.0) / F64(tests.size + 2)
  usual = if vote.label == category { accuracy } else { (1.0 - accuracy) / 2.0 }
  alike = tests.filter(said => truth(said.text) == category)
  (F64(alike.count(said => said.label == vote.label)) + 4.0 * usual) / F64(alike.size + 4)
}

fn counted(history: [Said], text: Str) -> List<Said> {
  copy history
    .filter(said => said.text == text and not is_dropped(history, said.who))
    .first_items(2)
}

// The percentage chance that `text` is in `category`.
fn belief(history: [Said], text: Str, category: Str) -> F64 {
  var own = 0.0, total = 0.0
  for other in categories {
    var product = 1.0
    for vote in counted(history, text) { product *= chance(history, vote, other) }
    total += product
    if other == category { own = product }
  }

  100.0 * own / total
}

fn status(history: [Said], text: Str) -> Str {
  if categories.any(category => belief(history, text, category) >= 79.995) { return "labeled" }
  if counted(history, text).size < 2 { "needs_votes" } else { "at_vote_limit" }
}

fn position(category: Str) -> Int {
  categories.find(category) else panic("that isn't a category")
}

// This is worked out exactly, since floats can't say which categories tie.
fn best_guess(history: [Said], text: Str) -> Text {
  ballots = counted(history, text).map(vote => Ballot {
    said: position(vote.label),
    tests: tests_of(history, vote.who)
      .map(said => TestAnswer { truth: position(truth(said.text)), said: position(said.label) }),
  })

  categories[exact.best_guess(3, ballots)]
}

data Row { text: Text, status: Text, label: Text?, best_guess: Text?, confidence: F64?, votes: Int }
data Export is Json { labeled: List<Row>, unresolved: List<Row> }

fn expect_export(history: [Said], export: Export) {
  rows = export.labeled + export.unresolved
  expect rows.size == item_count and Set.of(rows.map(row => row.text)).size == item_count
  expect export.labeled.all(row => row.status == "labeled" and row.label == row.best_guess)
  expect export.unresolved.all(row => row.status != "labeled" and row.label is none)
  for row in rows {
    expect row.status == status(history, row.text) and row.votes == counted(history, row.text).size
    expect (row.best_guess is none) == (row.votes == 0)
    (some(guess), some(confidence)) = (row.best_guess, row.confidence) else continue
    expect guess == best_guess(history, row.text)
    expect (belief(history, row.text, guess) - confidence).abs() < 0.00501
    expect categories.all(other => belief(history, row.text, other) < confidence + 0.00501)
  }
}

type Who = Int where 0 <= it < 3
type Manner = careful | calls_foxes_dogs | careless
type Step = ask(Who) | work(Who, Manner) | let_holds_end | restart

fn label(manner: Manner, text: Str) -> Text {
  match manner {
    :careful => truth(text)
    :calls_foxes_dogs => truth(text).replace("fox", "dog")
    :careless => mistake(text)
  }
}

data Model { history: List<Said> = [], pages: Map<Int, Given> = Map(), holders: Set<Int> = Set() }

fn Model.may_be_given(self, who: Int, text: Str) -> Bool {
  if @history.any(said => said.who == who and said.text == text) { return false }
  is_held = @pages.any((holder, page) => @holders.has(holder) and page.texts.has(text))
  is_test(text) or (not is_held and status(@history, text) == "needs_votes")
}

fn real_texts() -> List<Text> {
  List.filled_by(item_count, i => "{categories[i % 3]} {i} item of ann")
}

// Nobody is removed in these runs.
fn Model.share(self, who: Int) -> Int {
  open = real_texts().count(text => {
    status(@history, text) == "needs_votes"
      and not @history.any(said => said.who == who and said.text == text)
  })

  at_work = Set.of(@history.map(said => said.who)).count(one => not is_dropped(@history, one))
  min((2 * open).ceil_div(at_work), open)
}

// The fewest and the most tests that this labeler's next page may have.
fn Model.tests_due(self, who: Int, on_offer: Int) -> (Int, Int) {
  answered = tests_of(@history, who).size
  if answered < 4 {
    return (min(4 - answered, on_offer), min(4 - answered, on_offer))
  }

  left = test_count - answered
  if left == 0 { return (0, 0) }
  if left > answered or left >= @share(who).ceil_div(9) { (1, 1) } else { (0, 1) }
}

fn Model.ask(edit self, who: Int, labeler: scenarios.TestClient, project: Str) -> Given? {
  if is_dropped(@history, who) {
    expect labeler.post("{project}/pages", "").status() == 403
    return none
  }

  given = take_page(labeler, project)
  if @pages.has(who) {
    expect given == @pages.get(who)
    return given
  }

  on_offer = real_texts().count(text => @may_be_given(who, text))
  expect (given is none) == (on_offer == 0)
  page = try given
  expect page.texts.all(text => @may_be_given(who, text))
  (tests, (fewest, most)) = (page.texts.count(text => is_test(text)), @tests_due(who, on_offer))
  expect fewest <= tests <= most and page.texts.size == min(10, on_offer + tests)
  @pages[who] = page
  @holders.add(who)
  page
}

fn expect_agreement(steps: [Step]) {
  with_server(() => {
    ann = sign_up("ann")
    project = new_project(ann, terms)
    upload(ann, project, items: item_count, tests: test_count)
    team = ["bo", "cy", "di"].map(name => hire(ann, project, name))
    var model = Model {}
    for step in steps {
      match step {
        :ask(who) => _ = model.ask(who, team[who], project)
        :work(who, manner) => {
          page = model.ask(who, team[who], project) else continue
          expect answer(team[who], project, page, text => label(manner, text)).status() == 204
          model.history += page.texts.map(text => Said { who, text, label: label(manner, text) })
          _ = model.pages.swap_remove(who)
        }
        :let_holds_end => {
          wait(15m)
          model.holders = Set()
        }
        :restart => {
          kill()
          start([])
        }
      }

      export =
        json.try_decode<Export>(ann.get("{project}/export").body) else panic("that isn't an export")
      expect_export(model.history, export)
    }
  })
}

test "pages and exports agree with a plain model" (steps: List<Step>) with scenarios {
  set_time_limit(120s)
  expect_agreement(steps)
}

// Generated runs are short, and seldom get as far as a late vote on an item that's at its limit.
test "long runs agree with a plain model" with scenarios {
  set_time_limit(120s)
  var rng = random.new(each(0..40))
  expect_agreement(List.filled_by(40, _ => {
    who = rng.below(3)
    match rng.below(10) {
      0..=2 => Step.ask(who)
      3..=4 => :let_holds_end
      5..=6 => :work(who, :careful)
      7..=8 => :work(who, :calls_foxes_dogs)
      else => :work(who, :careless)
    }
  }))
}
