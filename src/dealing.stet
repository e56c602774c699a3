// Draws a page's items at random, and hides its tests among them. It knows only their numbers.
import random { Rng }

pub const page_size = 10

// What an item could be on this labeler's page.
pub type Use = test | real | neither

// The numbers of a page's items, before they're mixed.
data Hand { tests: List<Int>, real: List<Int> }

// Returns the numbers of a page's items, or none of them if there's no real work. Both kinds are
// drawn at random and then shuffled, so neither a text's neighbors nor its position says which it
// is. `all_tests` has the number of every test in the project.
pub fn deal(
  item_count: Size,
  all_tests: Set<Int>,
  test_count: Size,
  edit rng: Rng,
  order_seed: Int,
  use_of: pure fn(Int) -> Use,
) -> List<Int> {
  require test_count <= page_size / 2

  claim every number in result { 0 <= number < item_count and use_of(number) is not :neither }
  claim result.size <= 10 and result.all_distinct(number => number)
  claim result == mix(result, order_seed)

  // These two are what a page's size gives away.
  claim if result.size == 1 { use_of(result[0]) is :real }
  claim if result.size < 10 {
    every number in 0..item_count {
      if use_of(number) is :real { result.has(number) }
    }
  }

  // `use_of` may panic, so a caller's proof can rely only on the calls that were made.
  claim every number in 0..item_count {
    if result.has(number) or all_tests.has(number) { look(use_of, number) returns _ }
  }

  // It has as many tests as were asked for, unless they've run out or would be over half of it.
  spec tests = result.count(number => all_tests.has(number))
  claim if every number in result { all_tests.has(number) == (use_of(number) is :test) } {
    tests <= test_count
      and 2 * tests <= result.size
      and if tests < test_count and 2 * tests < result.size {
        every number in 0..item_count {
          if all_tests.has(number) and use_of(number) is :test { result.has(number) }
        }
      }
  }

  hand = draw(item_count, all_tests, test_count, edit rng, use_of)
  spec tests_drawn = hand.tests.size
  spec are_listed = (every n in hand.tests { all_tests.has(n) })
    and every n in hand.real { not all_tests.has(n) }
  prove if are_listed { hand.tests.count(n => all_tests.has(n)) == tests_drawn }
  prove if are_listed { hand.real.count(n => all_tests.has(n)) == 0 }
  drawn = hand.tests + hand.real
  prove drawn.all_distinct(n => n)
  page = mix(drawn, order_seed)
  proof mixes_alike(page, drawn, order_seed)
  prove if every n in page { all_tests.has(n) == (use_of(n) is :test) } { are_listed }
  page
}

// The sort forgets which items were drawn as tests, and the seed isn't used in drawing them. So the
// order doesn't depend on that at all, which can be tested exactly and proved.
pub fn mix(numbers: [Int], seed: Int) -> List<Int> {
  claim is_permutation(result, numbers)

  var page = numbers.sorted(), rng = random.new(seed)
  rng.shuffle(edit page)
  page
}

pub proof fn mixes_alike(a: [Int], b: [Int], seed: Int) {
  claim if is_permutation(a, b) { mix(a, seed) == mix(b, seed) }

  if is_permutation(a, b) { permutation_sorted(a.sorted(), b.sorted(), (x, y) => x < y) }
}

// The numbers of all of a project's items, in a random order.
pub fn shuffled_numbers(item_count: Size, edit rng: Rng) -> List<Int> {
  claim every number in result { 0 <= number < item_count }
  claim every number in 0..item_count { result.has(number) }
  claim result.all_distinct(number => number)

  var numbers = List.filled_by(item_count, number => number)
  rng.shuffle(edit numbers)
  numbers
}

// This has a name because a claim can't say that a closure `returns`.
fn look(use_of: pure fn(Int) -> Use, number: Int) -> Use { use_of(number) }

fn draw(
  item_count: Size,
  all_tests: Set<Int>,
  test_count: Size,
  edit rng: Rng,
  use_of: pure fn(Int) -> Use,
) -> Hand {
  require test_count <= page_size / 2

  claim every number in result.tests { 0 <= number < item_count and use_of(number) is :test }
  claim every number in result.real { 0 <= number < item_count and use_of(number) is :real }
  claim result.tests.all_distinct(number => number) and result.real.all_distinct(number => number)
  claim result.tests.size + result.real.size <= 10
  claim if result.tests.size + result.real.size < 10 {
    every number in 0..item_count {
      if use_of(number) is :real { result.real.has(number) }
    }
  }

  // Tests are never more than half of a page, even of a short one. Otherwise there are as many as
  // were asked for, unless they've run out.
  claim result.tests.size <= min(test_count, result.real.size)
  claim if result.tests.size < min(test_count, result.real.size) {
    every number in 0..item_count {
      if all_tests.has(number) and use_of(number) is :test { result.tests.has(number) }
    }
  }

  // It has looked at every test, and at all that it took.
  claim every number in 0..item_count {
    if all_tests.has(number) or result.tests.has(number) or result.real.has(number) {
      look(use_of, number) returns _
    }
  }

  order = shuffled_numbers(item_count, edit rng)
  var tests = List<Int>(), real = List<Int>()
  for at, number in order {
    invariant every n in tests { 0 <= n < item_count and use_of(n) is :test }
    invariant every n in real { 0 <= n < item_count and use_of(n) is :real }
    invariant every n in order[..at] {
      if all_tests.has(n) or tests.has(n) or real.has(n) { look(use_of, n) returns _ }
    }

    invariant tests.size <= test_count and real.size <= page_size
    invariant every n in tests { order[..at].has(n) }
    invariant every n in real { order[..at].has(n) }
    invariant tests.all_distinct(n => n) and real.all_distinct(n => n)
    invariant if real.size < page_size {
      every n in order[..at] {
        if use_of(n) is :real { real.has(n) }
      }
    }

    invariant if tests.size < test_count {
      every n in order[..at] {
        if all_tests.has(n) and use_of(n) is :test { tests.has(n) }
      }
    }

    // Every test is looked at, wanted or not. Otherwise a labeler could tell from the wait whether
    // their page has one, or whether any are left.
    if real.size == page_size and not all_tests.has(number) { continue }
    match look(use_of, number) {
      :test => if tests.size < test_count { tests.push(number) }
      :real => if real.size < page_size { real.push(number) }
      :neither => {}
    }
  }

  tests.truncate(real.size)
  real.truncate(page_size - tests.size)
  Hand { tests, real }
}
