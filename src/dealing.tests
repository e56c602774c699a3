import sim
import tasks

type TestCount = Int where 0 <= it <= 5

fn numbers(count: Size) -> List<Int> { List.filled_by(count, number => number) }

test "a page has as much real work as fits, and nothing twice" (
  uses: List<Use>,
  test_count: TestCount,
  seed: Int,
) {
  var rng = random.new(seed)
  all_tests = Set.of(numbers(uses.size).filter(number => uses[number] is not :real))
  page = deal(uses.size, all_tests, test_count, edit rng, seed, number => uses[number])
  real_on_offer = uses.count(use => use is :real)
  tests = page.count(number => uses[number] is :test)

  expect Set.of(page).size == page.size and page.all(number => uses[number] is not :neither)
  expect tests == min(min(test_count, uses.count(use => use is :test)), real_on_offer)
  expect page.size - tests == min(real_on_offer, 10 - tests)
}

// `use_of` can't keep a record of its calls, so this finds each one by having it panic.
fn items_looked_at(
  uses: [Use],
  all_tests: Set<Int>,
  test_count: TestCount,
  seed: Int,
) -> List<Int> {
  numbers(uses.size).filter(trap => {
    tasks.isolated(() => {
      var rng = random.new(seed)
      _ = deal(uses.size, all_tests, test_count, edit rng, seed, number => {
        if number == trap { panic("looked at") }
        uses[number]
      })

      false
    }) catch _ {
      true
    }
  })
}

// Looking at items is most of the time that a page takes, and a labeler can measure that.
test "the same items are looked at, however many tests a page gets or its labeler has left" (
  test_count: TestCount,
  seed: Int,
) {
  sim.allow_panics(64)
  var rng = random.new(seed)

  all_tests = Set.of(numbers(8))
  work = List.filled_by(24, _ => if rng.chance(0.8) { Use.real } else { :neither })
  some_left = List.filled_by(8, _ => if rng.chance(0.5) { Use.test } else { :neither })
  none_left = List.filled(8, Use.neither)
  expect items_looked_at(some_left + work, all_tests, test_count, seed)
    == items_looked_at(none_left + work, all_tests, 0, seed)
}

// The tests are rare and were uploaded last, which is when they'd most easily drift to one end.
test "a test is equally likely in each position, and so is each test" {
  var rng = random.new(1), by_position = [0; 10], by_test = [0; 5]
  all_tests = Set.of([95, 96, 97, 98, 99])
  for order_seed in 0..5000 {
    page = deal(100, all_tests, 1, edit rng, order_seed, number => if number >= 95 {
      :test
    } else {
      :real
    })

    for position, number in page {
      if number < 95 { continue }
      by_position[position] += 1
      by_test[number - 95] += 1
    }
  }

  // Four standard deviations either way.
  expect by_position.all(times => 415 <= times <= 585)
  expect by_test.all(times => 887 <= times <= 1113)
}
