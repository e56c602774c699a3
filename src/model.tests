// Compares the whole server with a slow model, step by step. The model's `History` has the votes,
// the manager's current answers, and who is removed or disqualified, and every report is worked out
// afresh from those. `Model` adds the pages that are out, and who has managed the project.
//
// It follows README.md and NOTES.md, and shares no code or constant with the server on purpose.
import json { Json }
import random { Rng }
import server/scenarios { TestClient, kill, start, wait }
import ./clients { Given, answer, hire, is_refused, sign_up, take_page, with_server }
import ./exact { Ballot, TestAnswer }
import ./pets { is_test, mistake, truth }

with scenarios

// The project's terms.
const min_confidence = 80
const vote_limit = 2
const accuracy_floor = 60
const trial_tests = 4

// A confidence is rounded to two places, which moves it by up to this.
const rounding = 0.005

const page_size = 10
const categories: List<Text> = ["cat", "dog", "fox"]
const item_count = 14
const test_count = 9

data Said { who: Int, text: Text, label: Text }

// A text has no answer if it's a withdrawn test, or a real item that isn't settled.
data History {
  votes: List<Said> = [],
  answers: Map<Text, Text>,
  disqualified: Set<Int> = Set(),
  removed: Set<Int> = Set(),
}

fn History.answer(self, text: Str) -> Text? { @answers.get(text) }

fn tests_of(history: History, who: Int) -> List<Said> {
  history.votes.filter(
    said => said.who == who and is_test(said.text) and history.answers.has(said.text)
  )
}

fn is_dropped(history: History, who: Int) -> Bool {
  if history.disqualified.has(who) { return true }
  tests = tests_of(history, who)
  to_come = max(trial_tests - tests.size, 0)
  right = tests.count(said => said.label == history.answer(said.text))
  F64(right + to_come) / F64(tests.size + to_come) < F64(accuracy_floor) / 100.0
}

fn is_at_work(history: History, who: Int) -> Bool {
  history.votes.any(said => said.who == who)
    and not history.removed.has(who)
    and not is_dropped(history, who)
}

fn tests_left(history: History, who: Int) -> Int {
  test_texts().count(text => {
    history.answers.has(text)
      and not history.votes.any(said => said.who == who and said.text == text)
  })
}

// The numbers here are those in README.md's formula, for three categories, and aren't terms.
fn chance(history: History, vote: Said, category: Str) -> F64 {
  tests = tests_of(history, vote.who)
  right = tests.count(said => said.label == history.answer(said.text))
  accuracy = (F64(right) + 2.0 / 3.0) / F64(tests.size + 2)
  usual = if vote.label == category { accuracy } else { (1.0 - accuracy) / 2.0 }
  alike = tests.filter(said => history.answer(said.text) == category)
  (F64(alike.count(said => said.label == vote.label)) + 4.0 * usual) / F64(alike.size + 4)
}

fn counted(history: History, text: Str) -> List<Said> {
  copy history.votes
    .filter(said => said.text == text and not is_dropped(history, said.who))
    .first_items(vote_limit)
}

// The percentage chance that `text` is in `category`.
fn belief(history: History, text: Str, category: Str) -> F64 {
  var own = 0.0, total = 0.0
  for other in categories {
    var product = 1.0
    for vote in counted(history, text) { product *= chance(history, vote, other) }
    total += product
    if other == category { own = product }
  }

  100.0 * own / total
}

fn status(history: History, text: Str) -> Str {
  if history.answers.has(text) { return "settled" }
  convincing = F64(min_confidence) - rounding
  if categories.any(category => belief(history, text, category) >= convincing) { return "labeled" }
  if counted(history, text).size < vote_limit { "needs_votes" } else { "at_vote_limit" }
}

fn position(category: Str) -> Int {
  categories.find(category) else panic("that isn't a category")
}

// This is worked out exactly, since floats can't say which categories tie.
fn best_guess(history: History, text: Str) -> Text {
  ballots = counted(history, text).map(vote => Ballot {
    said: position(vote.label),
    tests: tests_of(history, vote.who).map(said => TestAnswer {
      truth: position(history.answers[said.text]),
      said: position(said.label),
    }),
  })

  categories[exact.best_guess(3, ballots)]
}

data Row { text: Text, status: Text, label: Text?, best_guess: Text?, confidence: F64?, votes: Int }
data Export is Json { labeled: List<Row>, unresolved: List<Row> }

fn expect_export(history: History, export: Export) {
  rows = export.labeled + export.unresolved
  expect rows.size == item_count and Set.of(rows.map(row => row.text)).size == item_count
  expect export.labeled.all(row => match row.status {
    "settled" => row.label == history.answer(row.text) and row.confidence is none
    else => row.status == "labeled" and row.label == row.best_guess
  })

  expect export.unresolved.all(row => row.status is not "labeled" | "settled" and row.label is none)
  for row in rows {
    expect row.status == status(history, row.text) and row.votes == counted(history, row.text).size
    expect (row.best_guess is none) == (row.votes == 0)
    guess = row.best_guess else continue
    expect guess == best_guess(history, row.text)
    expect (row.confidence is none) == (row.status == "settled")
    confidence = row.confidence else continue
    tolerance = rounding + 0.00001  // The rest is for the error in floats.
    expect (belief(history, row.text, guess) - confidence).abs() < tolerance
    expect categories.all(other => belief(history, row.text, other) < confidence + tolerance)
  }
}

data Confusion { answer: Text, said: Text, times: Int }

data Scores {
  active: Bool,
  standing: Text,
  tests: Int,
  mistakes: Int,
  tests_left: Int,
  confusions: List<Confusion>,
}

data Labelers is Json { labelers: List<Scores> }

fn expect_scores(history: History, who: Int, scores: Scores) {
  tests = tests_of(history, who)
  wrong = tests.filter(said => said.label != history.answer(said.text))
  standing = if history.disqualified.has(who) {
    "disqualified"
  } else if is_dropped(history, who) {
    "below_floor"
  } else if tests.size < trial_tests {
    "on_trial"
  } else {
    "trusted"
  }

  expect scores.active == not history.removed.has(who)
  expect scores.standing == standing
    and scores.tests == tests.size
    and scores.mistakes == wrong.size
    and scores.tests_left == tests_left(history, who)
  expect scores.confusions.sum(confusion => confusion.times) == wrong.size
  for confusion in scores.confusions {
    expect confusion.times == wrong.count(
      said => said.label == confusion.said and history.answer(said.text) == confusion.answer
    )
  }
}

data Listed { id: Int, text: Text, answer: Text?, votes: Int, mistakes: Int }
data Tests is Json { tests: List<Listed> }

fn tests_listed(history: History) -> List<Listed> {
  listed = List.filled_by(test_count, i => {
    text = test_texts()[i]
    (answer, votes) = (history.answer(text), history.votes.filter(said => said.text == text))
    mistakes = votes.count(said => answer is not none and said.label != answer)
    Listed { id: item_count + i, text, answer, votes: votes.size, mistakes }
  })

  listed.sorted_by(test => (-test.mistakes, test.id))
}

fn tests_in_use(history: History) -> Int { test_texts().count(text => history.answers.has(text)) }

fn expect_reports(history: History, manager: TestClient, project: Str) {
  expect_export(history, json.decode<Export>(manager.get("{project}/export").body))
  expect json.decode<Tests>(manager.get("{project}/tests").body).tests == tests_listed(history)
  for who, scores in json.decode<Labelers>(manager.get("{project}/labelers").body).labelers {
    expect_scores(history, who, scores)
  }

  progress = manager.get(project)
  expect progress.int_at("out_of_tests")
    == [0, 1, 2].count(who => is_at_work(history, who) and tests_left(history, who) == 0)
  expect progress.int_at("items.tests") == tests_in_use(history)
  expect progress.int_at("items.withdrawn") == test_count - tests_in_use(history)
  for name in ["labeled", "needs_votes", "at_vote_limit", "settled"] {
    expect progress.int_at("items.{name}")
      == real_texts().count(text => status(history, text) == name)
  }
}

const labeler_names: List<Text> = ["bo", "cy", "di"]

type Who = Int where 0 <= it < 3
type Manner = careful | calls_foxes_dogs | careless
type ItemId = Int where 0 <= it < item_count + test_count
type Animal = cat | dog | fox
type Member = ann | bo | ed | flo

type Step =
  | ask(Who)
  | work(Who, Manner)
  | change(ItemId, Animal?)
  | hand_over(from: Member, to: Member)
  | add(Who)
  | remove(Who)
  | disqualify(Who)
  | reinstate(Who)
  | let_holds_end
  | restart

fn label(manner: Manner, text: Str) -> Text {
  match manner {
    :careful => truth(text)
    :calls_foxes_dogs => truth(text).replace("fox", "dog")
    :careless => mistake(text)
  }
}

data Model {
  history: History,
  pages: Map<Int, Given> = Map(),
  holders: Set<Int> = Set(),
  manager: Member = :ann,
  past_managers: Set<Text> = Set(),
}

fn Model.may_be_given(self, who: Int, text: Str) -> Bool {
  if @history.votes.any(said => said.who == who and said.text == text) { return false }
  if is_test(text) { return @history.answers.has(text) }
  is_held = @pages.any((holder, page) => {
    @holders.has(holder)
      and not @history.removed.has(holder)
      and not is_dropped(@history, holder)
      and page.texts.has(text)
  })

  not is_held and status(@history, text) == "needs_votes"
}

fn real_texts() -> List<Text> {
  List.filled_by(item_count, i => "{categories[i % 3]} {i} item of ann")
}

fn test_texts() -> List<Text> {
  List.filled_by(test_count, i => "{categories[i % 3]} {i} test of ann")
}

fn Model.share(self, who: Int) -> Int {
  open = real_texts().count(text => {
    status(@history, text) == "needs_votes"
      and not @history.votes.any(said => said.who == who and said.text == text)
  })

  at_work = [0, 1, 2].count(one => is_at_work(@history, one))
  min((2 * open).ceil_div(at_work), open)
}

// The fewest and the most tests that this labeler's next page may have.
fn Model.tests_due(self, who: Int, on_offer: Int) -> (Int, Int) {
  answered = tests_of(@history, who).size
  if answered < trial_tests {
    due = min(trial_tests - answered, on_offer)
    return (due, due)
  }

  left = tests_in_use(@history) - answered
  if left == 0 { return (0, 0) }
  if left > answered or left >= @share(who).ceil_div(page_size - 1) { (1, 1) } else { (0, 1) }
}

fn Model.ask(edit self, who: Int, labeler: TestClient, project: Str) -> Given? {
  if @history.removed.has(who) {
    expect labeler.post("{project}/pages", "").status() == 404
    return none
  }

  if is_dropped(@history, who) {
    expect labeler.post("{project}/pages", "").status() == 403
    return none
  }

  if not @pages.has(who) and tests_in_use(@history) < trial_tests {
    expect labeler.post("{project}/pages", "").text_at("error") == "not_ready"
    return none
  }

  given = take_page(labeler, project)
  if @pages.has(who) {
    expect given == @pages.get(who)
    return given
  }

  on_offer = real_texts().count(text => @may_be_given(who, text))
  expect (given is none) == (on_offer == 0)
  page = try given
  expect page.texts.all(text => @may_be_given(who, text))
  (tests, (fewest, most)) = (page.texts.count(text => is_test(text)), @tests_due(who, on_offer))
  expect fewest <= tests <= most and page.texts.size == min(page_size, on_offer + tests)
  @pages[who] = page
  @holders.add(who)
  page
}

fn Model.change(edit self, id: ItemId, animal: Animal?, manager: TestClient, project: Str) {
  (path, text) = ("{project}/items/{id}/answer", (real_texts() + test_texts())[id])
  if animal is some(answer) {
    expect manager.put(path, json.object().put("answer", answer.name).finish()).status() == 204
    @history.answers[text] = answer.name
  } else {
    expect manager.delete(path).status() == 204
    _ = @history.answers.swap_remove(text)
  }
}

fn Model.add(edit self, who: Who, manager: TestClient, project: Str) {
  reply = manager.put("{project}/labelers/{labeler_names[who]}", "")
  if labeler_names[who] == @manager.name {
    expect reply.text_at("error") == "is_manager"
  } else if @past_managers.has(labeler_names[who]) {
    expect is_refused(reply, 409, "was_manager")
  } else {
    expect reply.status() == 204
    _ = @history.removed.swap_remove(who)
  }
}

// Bo is the only Member who is a labeler.
fn Model.hand_over(edit self, from: Member, to: Member, caller: TestClient, project: Str) {
  is_labeler = to is :bo and not @history.removed.has(0)
  status = if from != @manager { 404 } else if is_labeler { 409 } else { 204 }
  expect caller.put("{project}/manager/{to.name}", "").status() == status
  if status == 204 {
    @past_managers.add(from.name)
    @manager = to
  }

  expect caller.get(project).status() == if from == @manager { 200 } else { 404 }
}

fn terms() -> Text {
  json.object()
    .put("min_confidence", min_confidence)
    .put("vote_limit", vote_limit)
    .put("accuracy_floor", accuracy_floor)
    .put("trial_tests", trial_tests)
    .finish()
}

fn expect_agreement(steps: [Step]) {
  with_server(() => {
    (ann, project) = pets.set_up(item_count, test_count, terms())
    team = labeler_names.map(name => hire(ann, project, name))
    members = Map.of([ann, team[0], sign_up("ed"), sign_up("flo")], one => (copy one.name, one))
    var model = Model {
      history: History { answers: Map.of(test_texts(), text => (text, truth(text))) },
    }

    for step in steps {
      manager = members[model.manager.name]
      match step {
        :ask(who) => _ = model.ask(who, team[who], project)
        :work(who, manner) => {
          page = model.ask(who, team[who], project) else continue
          expect answer(team[who], project, page, text => label(manner, text)).status() == 204
          model.history.votes += page.texts.map(text => Said {
            who,
            text,
            label: label(manner, text),
          })

          _ = model.pages.swap_remove(who)
        }
        :change(id, animal) => model.change(id, animal, manager, project)
        :hand_over(from, to) => model.hand_over(from, to, members[from.name], project)
        :add(who) => model.add(who, manager, project)
        :remove(who) => {
          expect manager.delete("{project}/labelers/{labeler_names[who]}").status() == 204
          model.history.removed.add(who)
        }
        :disqualify(who) => {
          expect manager.delete("{project}/labelers/{labeler_names[who]}/votes").status() == 204
          model.history.disqualified.add(who)
        }
        :reinstate(who) => {
          expect manager.put("{project}/labelers/{labeler_names[who]}/votes", "").status() == 204
          _ = model.history.disqualified.swap_remove(who)
        }
        :let_holds_end => {
          wait(15m)
          model.holders = Set()
        }
        :restart => {
          kill()
          start([])
        }
      }

      expect_reports(model.history, members[model.manager.name], project)
    }
  })
}

test "pages and reports agree with a plain model" (steps: List<Step>) {
  set_time_limit(120s)
  expect_agreement(steps)
}

// Generated runs are short, and seldom get as far as a late vote on an item that's at its limit. So
// each test below has long ones, with its own mix of steps. `next_step` is given a labeler at
// random.
fn expect_long_run(seed: Int, step_count: Size, next_step: fn(edit Rng, Who) -> Step) {
  var rng = random.new(seed)
  expect_agreement(List.filled_by(step_count, _ => {
    who = rng.below(labeler_names.size)
    next_step(edit rng, who)
  }))
}

test "long runs agree with a plain model" {
  set_time_limit(120s)
  expect_long_run(seed: each(0..40), step_count: 40, (rng, who) => match rng.below(10) {
    0..=2 => :ask(who)
    3..=4 => :let_holds_end
    5..=6 => :work(who, :careful)
    7..=8 => :work(who, :calls_foxes_dogs)
    else => :work(who, :careless)
  })
}

// Most of the changes are to tests, so that labelers often fall and come back with a page out. The
// likelier a change is to be a DELETE, the likelier the project is to run short of tests.
test "long runs in which the manager keeps changing answers agree with a plain model" {
  set_time_limit(120s)
  seed = each(0..30)
  expect_long_run(seed, step_count: 50, (rng, who) => {
    animal: Animal? = if rng.below(4) <= seed % 3 { none } else { Animal.all[rng.below(3)] }
    match rng.below(12) {
      0..=2 => :ask(who)
      3 => :let_holds_end
      4..=5 => :work(who, :careful)
      6 => :work(who, :calls_foxes_dogs)
      7 => :change(rng.below(item_count), animal)
      else => :change(item_count + rng.below(test_count), animal)
    }
  })
}

test "long runs in which the project keeps changing hands agree with a plain model" {
  set_time_limit(120s)
  expect_long_run(seed: each(0..10), step_count: 50, (rng, who) => match rng.below(12) {
    0..=1 => :ask(who)
    2 => :work(who, :careful)
    3 => :work(who, :calls_foxes_dogs)
    4 => :change(rng.below(item_count + test_count), Animal.all[rng.below(3)])
    else => :hand_over(Member.all[rng.below(4)], Member.all[rng.below(4)])
  })
}

test "long runs in which labelers are disqualified, removed and brought back agree with a plain model" {
  set_time_limit(120s)
  expect_long_run(seed: each(0..20), step_count: 60, (rng, who) => match rng.below(20) {
    0..=2 => :ask(who)
    3..=5 => :work(who, :careful)
    6 => :work(who, :calls_foxes_dogs)
    7..=8 => :disqualify(who)
    9..=11 => :reinstate(who)
    12 => :remove(who)
    13..=14 => :add(who)
    15..=16 => :change(item_count + rng.below(test_count), Animal.all.get(rng.below(4)))
    else => :hand_over(Member.all[rng.below(2)], Member.all[rng.below(2)])
  })
}

test "long runs in which a labeler is promoted and hands the project on agree with a plain model" {
  set_time_limit(120s)
  expect_long_run(seed: each(0..10), step_count: 40, (rng, _) => match rng.below(12) {
    0 => :work(0, :careful)
    1..=2 => :remove(0)
    3..=4 => :add(0)
    5 => :restart
    else => :hand_over(Member.all[rng.below(3)], Member.all[rng.below(3)])
  })
}
