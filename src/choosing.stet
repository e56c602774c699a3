// Decides which of a project's items a labeler may be given, and chooses a page of them.
import error
import random { Rng }
import ./access { Labeling }
import ./dealing { Use }
import ./holds { held_items, is_on_hold }
import ./item { Item }
import ./panel { Panel }
import ./state { State }

// Whether a new page would have anything on it. The items that need votes are often all in one
// upload, so this looks in a random order, and meets one sooner. The answer is the same for any
// seed.
pub fn has_real_work(state: State, labeling: Labeling, now: Moment, seed: Int) -> Bool {
  claim fails
    == (state.items.count_by(it => it.tests, labeling.id) < labeling.project.terms.trial_tests)

  // A labeler is never sent away while a free item needs their vote.
  claim if succeeds and not result {
    every number in 0..state.items.count_under(labeling.id) {
      if state.items.row((labeling.id, number)) is some(item)
          and item.kind is :unsettled
          and not item.has_vote_by(labeling.member)
          and not is_on_hold(state, labeling.id, labeling.project.terms, number, now) {
        state.panel(labeling.id, labeling.project).judge(item.votes).status is not :needs_votes
      }
    }
  }

  check_ready(state, labeling)
  id = labeling.id
  panel = state.panel(id, labeling.project)
  held = held_items(state, id, labeling.project.terms, now)
  var rng = random.new(seed)
  dealing.shuffled_numbers(state.items.count_under(id), edit rng).any(number => {
    use_for(labeling.member, state.item(id, number), held.has(number), panel) is :real
  })
}

// Returns the numbers of a new page's items in the order to show them, or none of them if there's
// no real work. `tests_wanted` is given the panel, which is too slow to build twice.
pub fn choose_items(
  state: State,
  labeling: Labeling,
  now: Moment,
  edit rng: Rng,
  order_seed: Int,
  tests_wanted: pure fn(Panel) -> Size,
) -> List<Int> {
  claim fails
    == (state.items.count_by(it => it.tests, labeling.id) < labeling.project.terms.trial_tests)
  claim if succeeds { result == dealing.mix(result, order_seed) }
  claim if succeeds { result.size <= 10 and result.all_distinct(number => number) }
  claim if succeeds {
    every number in result { 0 <= number < state.items.count_under(labeling.id) }
  }

  claim if succeeds {
    every number in result {
      if state.items.row((labeling.id, number)) is some(item) {
        every vote in item.votes { vote.labeler != labeling.member }
      }
    }
  }

  // A test is never a page by itself.
  claim if succeeds and result.size == 1 {
    state.items.row((labeling.id, result[0]))?.is_real() != false
  }

  // A settled item or a withdrawn test is never given.
  claim if succeeds {
    every number in result {
      if state.items.row((labeling.id, number)) is some(item) { item.kind is :unsettled | :test(_) }
    }
  }

  // Any other real item is given only while it needs votes and nobody holds it. And one that does
  // is never left off a page that has room for it.
  claim if succeeds {
    every number in 0..state.items.count_under(labeling.id) {
      if state.items.row((labeling.id, number)) is some(item)
          and item.kind is :unsettled
          and not item.has_vote_by(labeling.member) {
        if state.panel(labeling.id, labeling.project).judge(item.votes) returns verdict {
          is_wanted = verdict.status is :needs_votes
            and not is_on_hold(state, labeling.id, labeling.project.terms, number, now)
          if result.has(number) { is_wanted } else { not is_wanted or result.size == 10 }
        }
      }
    }
  }

  // It has as many tests as are wanted, unless another would be over half of it, or the labeler has
  // answered all of the project's other tests.
  claim if succeeds and tests_wanted(state.panel(labeling.id, labeling.project)) returns due {
    tests = result.count(number => state.items.row((labeling.id, number))?.is_test() == true)
    tests <= due
      and 2 * tests <= result.size
      and if tests < due and 2 * tests < result.size {
        every number in 0..state.items.count_under(labeling.id) {
          if state.items.row((labeling.id, number)) is some(item) and item.is_test() {
            result.has(number) or item.votes.any(vote => vote.labeler == labeling.member)
          }
        }
      }
  }

  check_ready(state, labeling)
  id = labeling.id
  item_count = state.items.count_under(id)
  panel = state.panel(id, labeling.project)
  held = held_items(state, id, labeling.project.terms, now)
  wanted = tests_wanted(panel)
  all_tests = test_numbers(state, id)
  page = dealing.deal(item_count, all_tests, wanted, edit rng, order_seed, number => {
    use_for(labeling.member, state.item(id, number), held.has(number), panel)
  })

  prove every n in page {
    all_tests.has(n) == (use_for(labeling.member, state.item(id, n), held.has(n), panel) is :test)
  }

  prove page.count(n => all_tests.has(n))
    == page.count(n => state.items.row((id, n))?.is_test() == true)
  page
}

fn check_ready(state: State, labeling: Labeling) {
  if state.items.count_by(it => it.tests, labeling.id) < labeling.project.terms.trial_tests {
    fail error.conflict("the manager hasn't finished uploading", code: "not_ready")
  }
}

fn test_numbers(state: State, project_id: Str) -> Set<Int> {
  claim every number: Int {
    result.has(number) == (state.items.row((project_id, number))?.is_test() == true)
  }

  Set.of(state.items.all_with_key(it => it.tests, project_id).keys().map(key => key.1))
}

fn use_for(member: Str, item: Item, is_held: Bool, panel: Panel) -> Use {
  claim if result is not :neither {
    every vote in item.votes { vote.labeler != member }
  }

  claim if item.kind is :unsettled and not is_held and not item.has_vote_by(member) {
    (result is :real) == (panel.judge(item.votes).status is :needs_votes)
  } else {
    result is not :real
  }

  claim (result is :test) == (item.is_test() and not item.has_vote_by(member))

  if item.has_vote_by(member) { return :neither }
  if item.is_test() { return :test }
  if not is_held and item.needs_votes(panel) { :real } else { :neither }
}
