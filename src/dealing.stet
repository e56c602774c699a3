// Chooses the items for a labeler's next page, and hides tests among them.
import random { Rng }
import ./scorecard { Scorecard }
import ./terms { Terms }

pub const page_size = 10

// The tests that a labeler hasn't answered, and their share of the real items that are left.
pub data Remaining { tests: Size, share: Size }

// A new labeler gets many tests, so that they're soon measured. Then they get one on each page,
// until half of the tests are gone. The rest are spread over their share of the work, so that
// there's no long stretch at the end in which it's safe to stop trying.
pub fn tests_wanted(terms: Terms, card: Scorecard, remaining: Remaining, edit rng: Rng) -> Size {
  claim result <= remaining.tests
  claim if card.answered < terms.trial_tests {
    result == min(min(terms.trial_tests - card.answered, 5), remaining.tests)
  } else {
    result <= 1
  }

  // A page goes without a test only once half of them are used, and there are too few for the rest
  // of the work.
  claim if result == 0 and remaining.tests > 0 {
    remaining.tests <= card.answered and 9 * remaining.tests < remaining.share
  }

  if card.is_on_trial(terms) {
    return min(min(terms.trial_tests - card.answered, page_size / 2), remaining.tests)
  }

  if remaining.tests > card.answered { return 1 }
  pages_left = max(remaining.share.ceil_div(page_size - 1), 1)
  if rng.below(pages_left) < remaining.tests { 1 } else { 0 }
}

// How many of the items that are open to a labeler they're likely to be given. An item often takes
// a second vote, but never from the same person. Nobody is at work until a page has been answered.
pub fn share(open_items: Size, at_work: Size) -> Size {
  claim result <= open_items
  claim if at_work <= 2 {
    result == open_items
  } else {
    (result - 1) * at_work < 2 * open_items <= result * at_work
  }

  if at_work <= 2 { open_items } else { (2 * open_items).ceil_div(at_work) }
}

// To judge every item would make a page several times slower.
const sample_size = 200

// A real item that a labeler hasn't voted on is open if it needs votes. Otherwise it's settled,
// whether by its votes or by the manager.
pub type Need = open | settled | test_or_voted_on

// Estimates how many are open, of the `unseen` real items that a labeler hasn't voted on. It's
// exact if they all are, or if the whole project fits in the sample.
//
// The sample's size is fixed. If it grew until it had enough open items, a long wait would mean a
// low estimate, and so a likelier test.
pub fn estimate_open(
  item_count: Size,
  unseen: Size,
  edit rng: Rng,
  need_of: pure fn(Int) -> Need,
) -> Size {
  numbers = List.filled_by(item_count, number => number)
  needs = rng.sample(numbers, sample_size).map(number => need_of(number))
  open = needs.count(need => need is :open)
  settled = needs.count(need => need is :settled)

  // This scales up with one imaginary open item, and then takes it off. Otherwise a sample that
  // missed the last few would say that there's no work left, and use up the tests too soon.
  ((unseen + 1) * (open + 1)).ceil_div(open + settled + 1) - 1
}

// What an item could be on this labeler's page.
pub type Use = test | real | neither

// The numbers of a page's items, before they're mixed.
data Hand { tests: List<Int>, real: List<Int> }

// Returns the numbers of a page's items, or none of them if there's no real work. Both kinds are
// drawn at random and then shuffled, so neither a text's neighbors nor its position says which it
// is. `all_tests` has the number of every test in the project.
pub fn deal(
  item_count: Size,
  all_tests: Set<Int>,
  test_count: Size,
  edit rng: Rng,
  order_seed: Int,
  use_of: pure fn(Int) -> Use,
) -> List<Int> {
  require test_count <= page_size / 2

  claim every number in result { 0 <= number < item_count and use_of(number) is not :neither }
  claim result.size <= 10 and result.all_distinct(number => number)
  claim result == mix(result, order_seed)

  // These two are what a page's size gives away.
  claim if result.size == 1 { use_of(result[0]) is :real }
  claim if result.size < 10 {
    every number in 0..item_count {
      if use_of(number) is :real { result.has(number) }
    }
  }

  // `use_of` may panic, so a caller's proof can rely only on the calls that were made.
  claim every number in 0..item_count {
    if result.has(number) or all_tests.has(number) { look(use_of, number) returns _ }
  }

  // It has as many tests as were asked for, unless they've run out or would be over half of it.
  spec tests = result.count(number => all_tests.has(number))
  claim if every number in result { all_tests.has(number) == (use_of(number) is :test) } {
    tests <= test_count
      and 2 * tests <= result.size
      and if tests < test_count and 2 * tests < result.size {
        every number in 0..item_count {
          if all_tests.has(number) and use_of(number) is :test { result.has(number) }
        }
      }
  }

  hand = draw(item_count, all_tests, test_count, edit rng, use_of)
  spec tests_drawn = hand.tests.size
  spec are_listed = (every n in hand.tests { all_tests.has(n) })
    and every n in hand.real { not all_tests.has(n) }
  prove if are_listed { hand.tests.count(n => all_tests.has(n)) == tests_drawn }
  prove if are_listed { hand.real.count(n => all_tests.has(n)) == 0 }
  drawn = hand.tests + hand.real
  prove drawn.all_distinct(n => n)
  page = mix(drawn, order_seed)
  proof mixes_alike(page, drawn, order_seed)
  prove if are_listed { drawn.count(n => all_tests.has(n)) == tests_drawn }
  prove if every n in page { all_tests.has(n) == (use_of(n) is :test) } { are_listed }
  page
}

// The sort forgets which items were drawn as tests, and the seed isn't used in drawing them. So the
// order doesn't depend on that at all, which can be tested exactly and proved.
pub fn mix(numbers: [Int], seed: Int) -> List<Int> {
  claim is_permutation(result, numbers)

  var page = numbers.sorted(), rng = random.new(seed)
  rng.shuffle(edit page)
  page
}

pub proof fn mixes_alike(a: [Int], b: [Int], seed: Int) {
  claim if is_permutation(a, b) { mix(a, seed) == mix(b, seed) }

  if is_permutation(a, b) { permutation_sorted(a.sorted(), b.sorted(), (x, y) => x < y) }
}

// This has a name because a claim can't say that a closure `returns`.
fn look(use_of: pure fn(Int) -> Use, number: Int) -> Use { use_of(number) }

fn draw(
  item_count: Size,
  all_tests: Set<Int>,
  test_count: Size,
  edit rng: Rng,
  use_of: pure fn(Int) -> Use,
) -> Hand {
  require test_count <= page_size / 2

  claim every number in result.tests { 0 <= number < item_count and use_of(number) is :test }
  claim every number in result.real { 0 <= number < item_count and use_of(number) is :real }
  claim result.tests.all_distinct(number => number) and result.real.all_distinct(number => number)
  claim result.tests.size + result.real.size <= 10
  claim if result.tests.size + result.real.size < 10 {
    every number in 0..item_count {
      if use_of(number) is :real { result.real.has(number) }
    }
  }

  // Tests are never more than half of a page, even of a short one. Otherwise there are as many as
  // were asked for, unless they've run out.
  claim result.tests.size <= min(test_count, result.real.size)
  claim if result.tests.size < min(test_count, result.real.size) {
    every number in 0..item_count {
      if all_tests.has(number) and use_of(number) is :test { result.tests.has(number) }
    }
  }

  // It has looked at every test, and at all that it took.
  claim every number in 0..item_count {
    if all_tests.has(number) or result.tests.has(number) or result.real.has(number) {
      look(use_of, number) returns _
    }
  }

  var order = List.filled_by(item_count, number => number)
  rng.shuffle(edit order)
  prove every n in order { 0 <= n < item_count }
  prove every n in 0..item_count { order.has(n) }
  prove order.all_distinct(n => n)

  var tests = List<Int>(), real = List<Int>()
  for at, number in order {
    invariant every n in tests { 0 <= n < item_count and use_of(n) is :test }
    invariant every n in real { 0 <= n < item_count and use_of(n) is :real }
    invariant every n in order[..at] {
      if all_tests.has(n) or tests.has(n) or real.has(n) { look(use_of, n) returns _ }
    }

    invariant tests.size <= test_count and real.size <= page_size
    invariant every n in tests { order[..at].has(n) }
    invariant every n in real { order[..at].has(n) }
    invariant tests.all_distinct(n => n) and real.all_distinct(n => n)
    invariant if real.size < page_size {
      every n in order[..at] {
        if use_of(n) is :real { real.has(n) }
      }
    }

    invariant if tests.size < test_count {
      every n in order[..at] {
        if all_tests.has(n) and use_of(n) is :test { tests.has(n) }
      }
    }

    // Every test is looked at, wanted or not. Otherwise a labeler could tell from the wait whether
    // their page has one, or whether any are left.
    if real.size == page_size and not all_tests.has(number) { continue }
    match look(use_of, number) {
      :test => if tests.size < test_count { tests.push(number) }
      :real => if real.size < page_size { real.push(number) }
      :neither => {}
    }
  }

  tests.truncate(real.size)
  real.truncate(page_size - tests.size)
  Hand { tests, real }
}
