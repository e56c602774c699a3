// Chooses the items for a labeler's next page, and hides tests among them.
import random { Rng }
import ./scorecard { Scorecard }
import ./terms { Terms }

pub const page_size = 10

// How much of a project a labeler hasn't answered yet.
pub data Unseen { tests: Size, real_items: Size }

// A new labeler gets many tests, so that they're soon measured. Then they get one on each page,
// until half of the tests are gone. The rest are spread over the most pages that they could still
// be given, so that there's no long stretch at the end in which it's safe to stop trying.
pub fn tests_wanted(terms: Terms, card: Scorecard, unseen: Unseen, edit rng: Rng) -> Size {
  claim result <= unseen.tests
  claim if card.is_on_trial(terms) and unseen.tests > 0 { result > 0 }

  if card.is_on_trial(terms) {
    return min(min(terms.trial_tests - card.answered, page_size / 2), unseen.tests)
  }

  if unseen.tests > card.answered { return 1 }
  pages_left = max(unseen.real_items.ceil_div(page_size - 1), 1)
  if rng.below(pages_left) < unseen.tests { 1 } else { 0 }
}

// What an item could be on this labeler's page.
pub type Use = test | real | neither

// Returns the numbers of a page's items, or none of them if there's no real work. Both kinds are
// drawn at random and then shuffled, so neither a text's neighbors nor its position says which it
// is. Tests are never more than half of a page, even of a short one.
pub fn deal(
  item_count: Size,
  test_count: Size,
  edit rng: Rng,
  use_of: pure fn(Int) -> Use,
) -> List<Int> {
  require test_count <= page_size / 2

  claim every number in result { 0 <= number < item_count and use_of(number) is not :neither }
  claim if result.is_empty() {
    every number in 0..item_count { use_of(number) is not :real }
  }

  var order = List.filled_by(item_count, number => number)
  prove every n in 0..item_count { order[n] == n and order.has(n) }
  rng.shuffle(edit order)
  prove every n in order { 0 <= n < item_count }
  prove every n in 0..item_count { order.has(n) }

  var tests = List<Int>(), real = List<Int>()
  for at, number in order {
    invariant every n in tests { 0 <= n < item_count and use_of(n) is :test }
    invariant every n in real { 0 <= n < item_count and use_of(n) is :real }
    invariant if real.is_empty() {
      every n in order[..at] { use_of(n) is not :real }
    }

    if tests.size == test_count and real.size == page_size { break }
    match use_of(number) {
      :test => if tests.size < test_count { tests.push(number) }
      :real => if real.size < page_size { real.push(number) }
      :neither => {}
    }
  }

  tests.truncate(real.size)
  real.truncate(page_size - tests.size)
  var page = tests + real
  rng.shuffle(edit page)
  page
}
