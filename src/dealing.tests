import sim
import tasks

type TestCount = Int where 0 <= it <= 5

fn numbers(count: Size) -> List<Int> { List.filled_by(count, number => number) }

test "a page has as much real work as fits, and nothing twice" (
  uses: List<Use>,
  test_count: TestCount,
  seed: Int,
) {
  var rng = random.new(seed)
  all_tests = Set.of(numbers(uses.size).filter(number => uses[number] is not :real))
  page = deal(uses.size, all_tests, test_count, edit rng, seed, number => uses[number])
  real_on_offer = uses.count(use => use is :real)
  tests = page.count(number => uses[number] is :test)

  expect Set.of(page).size == page.size and page.all(number => uses[number] is not :neither)
  expect tests == min(min(test_count, uses.count(use => use is :test)), real_on_offer)
  expect page.size - tests == min(real_on_offer, 10 - tests)
}

// `use_of` can't keep a record of its calls, so this finds each one by having it panic.
fn items_looked_at(
  uses: [Use],
  all_tests: Set<Int>,
  test_count: TestCount,
  seed: Int,
) -> List<Int> {
  numbers(uses.size).filter(trap => {
    tasks.isolated(() => {
      var rng = random.new(seed)
      _ = deal(uses.size, all_tests, test_count, edit rng, seed, number => {
        if number == trap { panic("looked at") }
        uses[number]
      })

      false
    }) catch _ {
      true
    }
  })
}

// Looking at items is most of the time that a page takes, and a labeler can measure that.
test "the same items are looked at, however many tests a page gets or its labeler has left" (
  test_count: TestCount,
  seed: Int,
) {
  sim.allow_panics(64)
  var rng = random.new(seed)

  all_tests = Set.of(numbers(8))
  work = List.filled_by(24, _ => if rng.chance(0.8) { Use.real } else { :neither })
  some_left = List.filled_by(8, _ => if rng.chance(0.5) { Use.test } else { :neither })
  none_left = List.filled(8, Use.neither)
  expect items_looked_at(some_left + work, all_tests, test_count, seed)
    == items_looked_at(none_left + work, all_tests, 0, seed)
}

// The tests are rare and were uploaded last, which is when they'd most easily drift to one end.
test "a test is equally likely in each position, and so is each test" {
  var rng = random.new(1), by_position = [0; 10], by_test = [0; 5]
  all_tests = Set.of([95, 96, 97, 98, 99])
  for order_seed in 0..5000 {
    page = deal(100, all_tests, 1, edit rng, order_seed, number => if number >= 95 {
      :test
    } else {
      :real
    })

    for position, number in page {
      if number < 95 { continue }
      by_position[position] += 1
      by_test[number - 95] += 1
    }
  }

  // Four standard deviations either way.
  expect by_position.all(times => 415 <= times <= 585)
  expect by_test.all(times => 887 <= times <= 1113)
}

// Returns how many tests are on each page of someone who labels every item by themselves.
fn tests_by_page(start: Remaining, seed: Int) -> List<Int> {
  var rng = random.new(seed), card = Scorecard(2), remaining = start, pages = List<Int>()
  while remaining.share > 0 {
    tests = tests_wanted(Terms {}, card, remaining, edit rng)
    for _ in 0..tests { card.record(0, 0) }
    remaining.tests -= tests
    remaining.share -= min(10 - tests, remaining.share)
    pages.push(tests)
  }

  pages
}

test "tests come thickly at first, and last to the end of the work" {
  pages = tests_by_page(Remaining { tests: 100, share: 5000 }, each(0..20))
  expect pages[..2] == [5, 5] and pages[2..42].all(tests => tests == 1)
  expect pages.last_items(100).sum() > 0 and pages.sum() >= 95
}

expect share(900, at_work: 10) == 180 and share(900, at_work: 5) == 360
expect share(900, at_work: 2) == 900 and share(900, at_work: 1) == 900
expect share(1, at_work: 200) == 1

fn estimate(needs: [Need], seed: Int) -> Size {
  var rng = random.new(seed)
  unseen = needs.count(need => need is not :test_or_voted_on)
  estimate_open(needs.size, unseen, edit rng, number => needs[number])
}

test "the open items of a project of up to 200 texts are counted exactly" (
  drawn: List<Need>,
  seed: Int,
) {
  needs = drawn.first_items(200)
  expect estimate(needs, seed) == needs.count(need => need is :open)
}

test "the open items of a large project are counted exactly if none is settled" (seed: Int) {
  open = each(1, 900, 20_000)
  needs = List.filled(20_000 - open, Need.test_or_voted_on) + List.filled(open, Need.open)
  expect estimate(needs, seed) == open
}

// The chance of a test is inversely as the estimate, so that's what has to be right on average.
test "a late upload to a settled project is tested at about the right rate" {
  open = each(300, 900, 10_000)
  needs = List.filled(20_000 - open, Need.settled) + List.filled(open, Need.open)
  percent = numbers(1_000).sum(seed => 100 * open / estimate(needs, seed)) / 1_000
  expect 90 <= percent <= 110
}

test "an estimate looks at the same items, whatever it finds" (seed: Int) {
  sim.allow_panics(64)
  for trap in 0..1_000 by 50 {
    looks = [Need.open, :settled, :test_or_voted_on].map(need => {
      tasks.isolated(() => {
        var rng = random.new(seed)
        _ = estimate_open(1_000, 1_000, edit rng, number => {
          if number == trap { panic("looked at") }
          need
        })

        false
      }) catch _ {
        true
      }
    })

    expect looks[0] == looks[1] and looks[1] == looks[2]
  }
}
