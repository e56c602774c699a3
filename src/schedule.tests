// Tests of how many tests each labeler meets, and when: first of each calculation, then over the
// whole of a project, and last for one page in a given state.
import json { Json }
import sim
import tasks
import server/scenarios { TestClient }
import ./clients { hire, with_server, work_once }
import ./item { Item }
import ./pages { Fresh }
import ./panel { Vote }
import ./pets { is_test, mistake, truth }
import ./scorecard { Scorecard }
import ./state { Labeler, Page, Project, State }
import ./terms { Category, Terms }

with scenarios

// Returns how many tests are on each page of someone who labels every item by themselves.
fn tests_by_page(start: Remaining, seed: Int) -> List<Int> {
  var rng = random.new(seed), card = Scorecard(2), remaining = start, pages = List<Int>()
  while remaining.share > 0 {
    tests = tests_wanted(Terms {}, card, remaining, edit rng)
    for _ in 0..tests { card.record(0, 0) }
    remaining.tests -= tests
    remaining.share -= min(10 - tests, remaining.share)
    pages.push(tests)
  }

  pages
}

test "tests come thickly at first, and last to the end of the work" {
  pages = tests_by_page(Remaining { tests: 100, share: 5000 }, each(0..20))
  expect pages[..2] == [5, 5] and pages[2..42].all(tests => tests == 1)
  expect pages.last_items(100).sum() > 0 and pages.sum() >= 95
}

expect share(900, at_work: 10) == 180 and share(900, at_work: 5) == 360
expect share(900, at_work: 2) == 900 and share(900, at_work: 1) == 900
expect share(1, at_work: 200) == 1

fn estimate(needs: [Need], seed: Int) -> Size {
  var rng = random.new(seed)
  unseen = needs.count(need => need is not :test_or_voted_on)
  estimate_open(needs.size, unseen, edit rng, number => needs[number])
}

test "the open items of a project of up to 200 texts are counted exactly" (
  drawn: List<Need>,
  seed: Int,
) {
  needs = drawn.first_items(200)
  expect estimate(needs, seed) == needs.count(need => need is :open)
}

test "the open items of a large project are counted exactly if none is closed" (seed: Int) {
  open = each(1, 900, 20_000)
  needs = List.filled(20_000 - open, Need.test_or_voted_on) + List.filled(open, Need.open)
  expect estimate(needs, seed) == open
}

// The chance of a test is inversely as the estimate, so that's what has to be right on average.
test "a late upload to a finished project is tested at about the right rate" {
  open = each(300, 900, 10_000)
  needs = List.filled(20_000 - open, Need.closed) + List.filled(open, Need.open)
  percent = List.filled_by(1_000, seed => 100 * open / estimate(needs, seed)).sum() / 1_000
  expect 90 <= percent <= 110
}

test "an estimate looks at the same items, whatever it finds" (seed: Int) {
  sim.allow_panics(64)
  for trap in 0..1_000 by 50 {
    looks = [Need.open, :closed, :test_or_voted_on].map(need => {
      tasks.isolated(() => {
        var rng = random.new(seed)
        _ = estimate_open(1_000, 1_000, edit rng, number => {
          if number == trap { panic("looked at") }
          need
        })

        false
      }) catch _ {
        true
      }
    })

    expect looks[0] == looks[1] and looks[1] == looks[2]
  }
}

const cats_and_dogs: List<Text> = ["cat", "dog"]

// Returns the manager, the project and its labelers.
fn set_up(
  team_size: Size,
  items: Size,
  tests: Size,
  terms: Str = `{}`,
) -> (TestClient, Text, List<TestClient>) {
  (ann, project) = pets.set_up(items, tests, terms, cats_and_dogs)
  (ann, project, List.filled_by(team_size, i => hire(ann, project, "labeler{i}")))
}

// They take a page in turn until there's no work. `is_wrong` is given a labeler's position and how
// many pages they've answered. Returns the number of tests on each page of each labeler.
fn take_turns(team: [TestClient], project: Str, is_wrong: fn(Int, Int) -> Bool) -> List<List<Int>> {
  var met = List.filled(team.size, List<Int>()), was_work = true
  while was_work {
    was_work = false
    for who, labeler in team {
      errs = is_wrong(who, met[who].size)
      if errs and labeler.post("{project}/pages", "").status() == 403 { continue }
      texts = work_once(labeler, project, text => if errs { mistake(text) } else { truth(text) })
      if texts.is_empty() { continue }
      met[who].push(texts.count(text => is_test(text)))
      was_work = true
    }
  }

  met
}

fn later_half(by_page: [Int]) -> [Int] { by_page.last_items(by_page.size / 2) }

test "each of a team of ten is tested to the end" {
  set_time_limit(120s)
  with_server(() => {
    (_, project, team) = set_up(team_size: 10, items: 5_000, tests: 40)
    for tests in take_turns(team, project, (_, _) => false) {
      expect tests.sum() >= 30 and later_half(tests).sum() >= 5
    }
  })
}

data Row { text: Text, label: Text? }
data Export is Json { labeled: List<Row> }

test "one of ten who turns bad after their 12th page is dropped, and leaves no wrong label" {
  set_time_limit(120s)
  with_server(() => {
    (ann, project, team) = set_up(team_size: 10, items: 5_000, tests: 40)
    _ = take_turns(team, project, (who, answered) => who == 0 and answered >= 12)

    standings = ann.get("{project}/labelers")
    at = List.filled_by(10, i => standings.text_at("labelers.{i}.name")).find("labeler0")
      else panic("they're listed")
    expect standings.text_at("labelers.{at}.standing") == "below_floor"
    expect standings.int_at("labelers.{at}.mistakes") == 9
    expect standings.int_at("labelers.{at}.tests") == 29

    export =
      json.try_decode<Export>(ann.get("{project}/export").body) else panic("that isn't an export")
    expect export.labeled.size == 5_000
    expect export.labeled.count(row => row.label != truth(row.text)) == 0
  })
}

test "labelers who never ask for a page don't hurry the tests of one who does" {
  set_time_limit(120s)
  with_server(() => {
    (_, project, team) = set_up(team_size: 10, items: 5_000, tests: 40)
    expect later_half(take_turns(team[..1], project, (_, _) => false)[0]).sum() >= 2
  })
}

test "pages have all the tests that they should, whichever upload those came in" {
  set_time_limit(120s)
  with_server(() => {
    (ann, project, team) =
      set_up(team_size: 1, items: 400, tests: 100, terms: `{"trial_tests":100}`)
    for from in [500, 1_000] {
      pets.upload(ann, project, items: 400, tests: 100, from, cats_and_dogs)
    }

    tests = take_turns(team, project, (_, _) => false)[0]
    expect tests == List.filled(20, 5) + List.filled(123, 1)
  })
}

type TeamSize = Int where 1 <= it <= 12
type IdleCount = Int where 0 <= it <= 12
type PagesEach = Int where 30 <= it <= 45

// At 99%, one vote isn't enough until its labeler has answered some 24 tests.
test "in any team that shares the work evenly, everyone meets tests in the later half of it" (
  size: TeamSize,
  idle: IdleCount,
  pages_each: PagesEach,
  is_strict: Bool,
) {
  set_time_limit(120s)
  with_server(() => {
    terms = if is_strict { `{"min_confidence":99}` } else { `{}` }
    (_, project, team) = set_up(size + idle, items: 9 * pages_each * size, tests: 40, terms)
    for tests in take_turns(team[..size], project, (_, _) => false) {
      expect later_half(tests).sum() >= 5
    }
  })
}

fn scored(right: Size, wrong: Size, real_votes: Size) -> Labeler {
  var card = Scorecard(2)
  for i in 0..right + wrong {
    card.record(i % 2, if i < right { i % 2 } else { 1 - i % 2 })
  }

  Labeler { name: "", card, real_votes }
}

fn add_items(edit state: State, count: Size, is_known: Bool, voter: Text?) {
  for _ in 0..count {
    number = state.items.count_under("pets")
    var item = Item(if is_known { some(0) } else { none })
    if voter is some(labeler) { item.add_vote(Vote { labeler, said: 0 }) }
    state.items.insert(("pets", number), item)
    state.texts.insert(("pets", number), "text {number}")
  }
}

// Bo has answered 35 of 40 tests. Of the items that he hasn't voted on, 900 need votes and 900
// don't. He has nine colleagues who have answered a page, and two who haven't.
fn late_in_a_project(removed: Size, below_floor: Size) -> State {
  var state = State {}
  project = Project { manager: "ann", name: "Pets", categories: ["cat", "dog"], terms: Terms {} }
  state.projects.insert("pets", project)
  add_items(edit state, 900, is_known: false, voter: none)
  add_items(edit state, 900, is_known: false, voter: "other8")
  add_items(edit state, 300, is_known: false, voter: "bo")
  add_items(edit state, 35, is_known: true, voter: "bo")
  add_items(edit state, 5, is_known: true, voter: none)

  state.labelers.insert(("pets", "bo"), scored(right: 35, wrong: 0, real_votes: 300))
  for i in 0..9 {
    wrong = if removed <= i < removed + below_floor { 20 } else { 0 }
    other = Labeler { ..scored(right: 20, wrong, real_votes: 900), is_active: i >= removed }
    state.labelers.insert(("pets", "other{i}"), other)
  }

  blank = scored(right: 0, wrong: 0, real_votes: 0)
  page = Page { id: "first", numbers: [0, 1, 2, 3, 4], held_until: Moment.from_ms(1) }
  state.labelers.insert(("pets", "idle"), blank)
  state.labelers.insert(("pets", "starting"), Labeler { ..blank, page })
  state
}

test "the chance of a test follows a labeler's share of the items that need votes" {
  set_time_limit(120s)
  (removed, below_floor, one_in) = each((0, 0, 4), (3, 2, 8), (4, 4, 20), (9, 0, 20))
  expect_one_test_in(one_in, late_in_a_project(removed, below_floor))
}

test "a disqualified labeler takes no share of the work" {
  set_time_limit(120s)
  var state = late_in_a_project(removed: 0, below_floor: 0)
  for i in 0..5 {
    expect state.labelers.update(("pets", "other{i}"), other => { other.is_disqualified = true })
  }

  expect_one_test_in(8, state)
}

fn add_changed_items(edit state: State, count: Size, is_known: Bool, answer: Category?) {
  from = state.items.count_under("pets")
  add_items(edit state, count, is_known, voter: none)
  for number in from..from + count {
    expect state.items.update(("pets", number), item => item.set_answer(answer))
  }
}

test "withdrawn tests are neither tests that are left, nor part of a share" {
  set_time_limit(120s)
  var state = late_in_a_project(removed: 0, below_floor: 0)
  add_changed_items(edit state, 900, is_known: true, answer: none)
  expect_one_test_in(4, state)
}

test "settled items are in nobody's share" {
  set_time_limit(120s)
  var state = late_in_a_project(removed: 0, below_floor: 0)
  add_changed_items(edit state, 900, is_known: false, answer: 0)
  expect_one_test_in(4, state)
}

// Deals Bo's next page many times over.
fn expect_one_test_in(one_in: Int, take state: State) {
  var tested = 0
  for seed in 0..4_000 {
    fresh = Fresh {
      page_id: "next",
      schedule_seed: seed,
      draw_seed: 0,
      order_seed: 0,
      now: Moment.from_ms(0),
    }

    _ = pages.give_page(edit state, "bo", "pets", fresh)
    page = state.labelers.get(("pets", "bo"))?.page else panic("there's work")
    tests = page.numbers.count(number => state.item("pets", number).is_test())
    expect tests <= 1
    tested += tests
    _ = state.labelers.update(("pets", "bo"), bo => { bo.page = none })
  }

  // Four standard deviations either way.
  expected = 4_000 / one_in
  expect (tested - expected).abs() <= 4 * (expected - expected / one_in).isqrt()
}
