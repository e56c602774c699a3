// Chooses the items for a labeler's next page, and hides tests among them.
import random { Rng }
import ./scorecard { Scorecard }
import ./terms { Terms }

pub const page_size = 10

// How much of a project a labeler hasn't answered yet.
pub data Unseen { tests: Size, real_items: Size }

// A new labeler gets many tests, so that they're soon measured. Then they get one on each page,
// until half of the tests are gone. The rest are spread over the most pages that they could still
// be given, so that there's no long stretch at the end in which it's safe to stop trying.
pub fn tests_wanted(terms: Terms, card: Scorecard, unseen: Unseen, edit rng: Rng) -> Size {
  claim result <= unseen.tests
  claim if card.answered < terms.trial_tests {
    result == min(min(terms.trial_tests - card.answered, 5), unseen.tests)
  } else {
    result <= 1
  }

  // A page goes without a test only once half of them are used, and there are too few for the rest
  // of the work.
  claim if result == 0 and unseen.tests > 0 {
    unseen.tests <= card.answered and 9 * unseen.tests < unseen.real_items
  }

  if card.is_on_trial(terms) {
    return min(min(terms.trial_tests - card.answered, page_size / 2), unseen.tests)
  }

  if unseen.tests > card.answered { return 1 }
  pages_left = max(unseen.real_items.ceil_div(page_size - 1), 1)
  if rng.below(pages_left) < unseen.tests { 1 } else { 0 }
}

// What an item could be on this labeler's page.
pub type Use = test | real | neither

// The numbers of a page's items, before they're mixed.
data Hand { tests: List<Int>, real: List<Int> }

// Returns the numbers of a page's items, or none of them if there's no real work. Both kinds are
// drawn at random and then shuffled, so neither a text's neighbors nor its position says which it
// is. `all_tests` has the number of every test in the project.
pub fn deal(
  item_count: Size,
  all_tests: Set<Int>,
  test_count: Size,
  edit rng: Rng,
  order_seed: Int,
  use_of: pure fn(Int) -> Use,
) -> List<Int> {
  require test_count <= page_size / 2

  claim every number in result { 0 <= number < item_count and use_of(number) is not :neither }
  claim result.size <= 10 and result.all_distinct(number => number)
  claim result == mix(result, order_seed)

  // These two are what a page's size gives away.
  claim if result.size == 1 { use_of(result[0]) is :real }
  claim if result.size < 10 {
    every number in 0..item_count {
      if use_of(number) is :real { result.has(number) }
    }
  }

  hand = draw(item_count, all_tests, test_count, edit rng, use_of)
  drawn = hand.tests + hand.real
  prove drawn.all_distinct(n => n)
  page = mix(drawn, order_seed)
  proof mixes_alike(page, drawn, order_seed)
  page
}

// The sort forgets which items were drawn as tests, and the seed isn't used in drawing them. So the
// order doesn't depend on that at all, which can be tested exactly and proved.
pub fn mix(numbers: [Int], seed: Int) -> List<Int> {
  claim is_permutation(result, numbers)

  var page = numbers.sorted(), rng = random.new(seed)
  rng.shuffle(edit page)
  page
}

pub proof fn mixes_alike(a: [Int], b: [Int], seed: Int) {
  claim if is_permutation(a, b) { mix(a, seed) == mix(b, seed) }

  if is_permutation(a, b) { permutation_sorted(a.sorted(), b.sorted(), (x, y) => x < y) }
}

fn draw(
  item_count: Size,
  all_tests: Set<Int>,
  test_count: Size,
  edit rng: Rng,
  use_of: pure fn(Int) -> Use,
) -> Hand {
  require test_count <= page_size / 2

  claim every number in result.tests { 0 <= number < item_count and use_of(number) is :test }
  claim every number in result.real { 0 <= number < item_count and use_of(number) is :real }
  claim result.tests.all_distinct(number => number) and result.real.all_distinct(number => number)
  claim result.tests.size + result.real.size <= 10
  claim if result.tests.size + result.real.size < 10 {
    every number in 0..item_count {
      if use_of(number) is :real { result.real.has(number) }
    }
  }

  // Tests are never more than half of a page, even of a short one. Otherwise there are as many as
  // were asked for, unless they've run out.
  claim result.tests.size <= min(test_count, result.real.size)
  claim if result.tests.size < min(test_count, result.real.size) {
    every number in 0..item_count {
      if all_tests.has(number) and use_of(number) is :test { result.tests.has(number) }
    }
  }

  var order = List.filled_by(item_count, number => number)
  rng.shuffle(edit order)
  prove every n in order { 0 <= n < item_count }
  prove every n in 0..item_count { order.has(n) }
  prove order.all_distinct(n => n)

  var tests = List<Int>(), real = List<Int>()
  for at, number in order {
    invariant every n in tests { 0 <= n < item_count and use_of(n) is :test }
    invariant every n in real { 0 <= n < item_count and use_of(n) is :real }
    invariant tests.size <= test_count and real.size <= page_size
    invariant every n in tests { order[..at].has(n) }
    invariant every n in real { order[..at].has(n) }
    invariant tests.all_distinct(n => n) and real.all_distinct(n => n)
    invariant if real.size < page_size {
      every n in order[..at] {
        if use_of(n) is :real { real.has(n) }
      }
    }

    invariant if tests.size < test_count {
      every n in order[..at] {
        if all_tests.has(n) and use_of(n) is :test { tests.has(n) }
      }
    }

    // Every test is looked at, wanted or not. Otherwise a labeler could tell from the wait whether
    // their page has one, or whether any are left.
    if real.size == page_size and not all_tests.has(number) { continue }
    match use_of(number) {
      :test => if tests.size < test_count { tests.push(number) }
      :real => if real.size < page_size { real.push(number) }
      :neither => {}
    }
  }

  tests.truncate(real.size)
  real.truncate(page_size - tests.size)
  Hand { tests, real }
}
