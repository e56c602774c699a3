// Decides how many tests a labeler's next page should have.
import random { Rng }
import ./access { Labeling }
import ./dealing { page_size }
import ./item { Item }
import ./panel { Panel }
import ./scorecard { Scorecard }
import ./state { State }
import ./terms { Terms }

// The share is found even if this page doesn't depend on it. Otherwise the wait would tell a
// labeler that they're sure of a test, or have none left.
pub fn tests_due(state: State, labeling: Labeling, panel: Panel, seed: Int) -> Size {
  var rng = random.new(seed)
  (id, terms, labeler) = (labeling.id, labeling.project.terms, labeling.labeler)
  item_count = state.items.count_under(id)
  test_count = state.items.count_by(it => it.tests, id)
  real_count = item_count - test_count - state.items.count_by(it => it.withdrawn, id)
  unseen = real_count - labeler.real_votes
  open_items = estimate_open(item_count, unseen, edit rng, number => {
    need_for(labeling.member, state.item(id, number), panel)
  })

  remaining = Remaining {
    tests: state.tests_left(id, labeler),
    share: share(open_items, count_at_work(state, id, terms)),
  }

  tests_wanted(terms, labeler.card, remaining, edit rng)
}

// The tests that a labeler hasn't answered, and their share of the real items that are left.
data Remaining { tests: Size, share: Size }

// A new labeler gets many tests, so that they're soon measured. Then they get one on each page,
// until half of the tests are gone. The rest are spread over their share of the work, so that
// there's no long stretch at the end in which it's safe to stop trying.
fn tests_wanted(terms: Terms, card: Scorecard, remaining: Remaining, edit rng: Rng) -> Size {
  claim result <= remaining.tests
  claim if card.answered < terms.trial_tests {
    result == min(min(terms.trial_tests - card.answered, 5), remaining.tests)
  } else {
    result <= 1
  }

  // A page goes without a test only once half of them are used, and there are too few for the rest
  // of the work.
  claim if result == 0 and remaining.tests > 0 {
    remaining.tests <= card.answered and 9 * remaining.tests < remaining.share
  }

  if card.is_on_trial(terms) {
    return min(min(terms.trial_tests - card.answered, page_size / 2), remaining.tests)
  }

  if remaining.tests > card.answered { return 1 }
  pages_left = max(remaining.share.ceil_div(page_size - 1), 1)
  if rng.below(pages_left) < remaining.tests { 1 } else { 0 }
}

// How many of the items that are open to a labeler they're likely to be given. An item often takes
// a second vote, but never from the same person. Nobody is at work until a page has been answered.
fn share(open_items: Size, at_work: Size) -> Size {
  claim result <= open_items
  claim if at_work <= 2 {
    result == open_items
  } else {
    (result - 1) * at_work < 2 * open_items <= result * at_work
  }

  if at_work <= 2 { open_items } else { (2 * open_items).ceil_div(at_work) }
}

fn count_at_work(state: State, project_id: Str, terms: Terms) -> Size {
  var count: Size = 0
  for row in state.labelers.all().under(project_id) {
    if row.value().is_at_work(terms) { count += 1 }
  }

  count
}

// To judge every item would make a page several times slower.
const sample_size = 200

// A real item that a labeler hasn't voted on is open if it needs votes. Otherwise it's closed,
// because it's labeled, at the vote limit or settled.
type Need = open | closed | test_or_voted_on

fn need_for(member: Str, item: Item, panel: Panel) -> Need {
  if not item.is_real() or item.has_vote_by(member) { return :test_or_voted_on }
  if item.needs_votes(panel) { :open } else { :closed }
}

// Estimates how many are open, of the `unseen` real items that a labeler hasn't voted on. It's
// exact if they all are, or if the whole project fits in the sample.
//
// The sample's size is fixed. If it grew until it had enough open items, a long wait would mean a
// low estimate, and so a likelier test.
fn estimate_open(
  item_count: Size,
  unseen: Size,
  edit rng: Rng,
  need_of: pure fn(Int) -> Need,
) -> Size {
  numbers = List.filled_by(item_count, number => number)
  needs = rng.sample(numbers, sample_size).map(number => need_of(number))
  open = needs.count(need => need is :open)
  closed = needs.count(need => need is :closed)

  // This scales up with one imaginary open item, and then takes it off. Otherwise a sample that
  // missed the last few would say that there's no work left, and use up the tests too soon.
  ((unseen + 1) * (open + 1)).ceil_div(open + closed + 1) - 1
}
