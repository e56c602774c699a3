// The route by which a labeler gets a page of texts. answers.stet has the one that takes it back.
import error
import json { Json }
import random { Rng }
import server/http { Request, Response, SignedIn }
import server/rules
import server/verbs { Verbs }
import ./access { Labeling }
import ./dealing { Use }
import ./item { Item }
import ./panel { Panel }
import ./schedule
import ./state { database, Page, State }
import ./terms { Categories, Terms }

// How long a page's items are kept from other labelers, so that two aren't asked where one would
// do.
const hold_time = 15m

pub fn add_routes(edit router: http.Router<Text>) {
  router.with(http.Options { cpu: 2s }, group => group.write("POST /projects/:id/pages", next_page))
}

data PageView is Json { id: Text, categories: Categories, texts: List<Text> }

// A labeler is given the same page until they answer it. If they could pass on one, they could
// dodge the tests, or find them by which texts keep coming back.
fn next_page(caller: SignedIn<Text>, request: Request, id: Str) -> Response {
  // To find that there's no work takes a look at every item, and idle labelers keep asking. So look
  // first in a read, which doesn't hold up other writers.
  now = Clock.now()
  if not database.read(
    request,
    state => has_work(state, access.as_labeler(state, caller.id, id), now),
  ) {
    return http.empty(204)
  }

  // A repeat gets the same page anyway, and each key would store a copy of its texts for a day.
  database.write(request, rules.caller(caller).ignore_idempotency_key(), (state, tx) => {
    fresh = Fresh {
      page_id: tx.new_id(),
      schedule_seed: Random.below(Int.max_value()),
      draw_seed: Random.below(Int.max_value()),
      order_seed: Random.below(Int.max_value()),
      now: tx.now,
    }

    give_page(edit state, tx.user_id, id, fresh)
  })
}

// What a new page needs from outside the stored data.
pub data Fresh { page_id: Text, schedule_seed: Int, draw_seed: Int, order_seed: Int, now: Moment }

// secrecy.stet proves what this gives away, so put new logic here, and not in the handler.
pub fn give_page(edit state: State, user_id: Str, id: Str, fresh: Fresh) -> Response {
  // A new page's order comes from its items' numbers and the seed, and from nothing else.
  claim if (old state).labelers.row((id, user_id))?.page is none
      and state.labelers.row((id, user_id))?.page is some(page) {
    page.numbers == dealing.mix(page.numbers, fresh.order_seed)
  }

  labeling = access.as_labeler(state, user_id, id)
  if labeling.labeler.page is some(page) { return show(state, labeling, page) }

  var rng = random.new(fresh.draw_seed)
  numbers = choose_items(state, labeling, fresh.now, edit rng, fresh.order_seed, panel => {
    schedule.tests_due(state, labeling, panel, fresh.schedule_seed)
  })

  if numbers.is_empty() { return http.empty(204) }

  page = Page { id: fresh.page_id, numbers, held_until: fresh.now + hold_time }
  _ = state.labelers.update(labeling.key(), labeler => { labeler.page = page })
  show(state, labeling, page)
}

fn has_work(state: State, labeling: Labeling, now: Moment) -> Bool {
  var rng = random.new(0)  // The seed decides which items are chosen, but not whether any are.
  labeling.labeler.page is not none
    or not choose_items(state, labeling, now, edit rng, order_seed: 0, tests_wanted: _ => 0)
      .is_empty()
}

fn show(state: State, labeling: Labeling, page: Page) -> Response {
  texts = page.numbers.map(number => state.text(labeling.id, number))
  http.json_of(200, PageView { id: page.id, categories: labeling.project.categories, texts })
}

fn choose_items(
  state: State,
  labeling: Labeling,
  now: Moment,
  edit rng: Rng,
  order_seed: Int,
  tests_wanted: pure fn(Panel) -> Size,
) -> List<Int> {
  claim fails
    == (state.items.count_by(it => it.tests, labeling.id) < labeling.project.terms.trial_tests)
  claim if succeeds { result == dealing.mix(result, order_seed) }
  claim if succeeds { result.size <= 10 and result.all_distinct(number => number) }
  claim if succeeds {
    every number in result { 0 <= number < state.items.count_under(labeling.id) }
  }

  claim if succeeds {
    every number in result {
      if state.items.row((labeling.id, number)) is some(item) {
        every vote in item.votes { vote.labeler != labeling.member }
      }
    }
  }

  // A test is never a page by itself.
  claim if succeeds and result.size == 1 {
    state.items.row((labeling.id, result[0]))?.is_real() != false
  }

  // A settled item or a withdrawn test is never given.
  claim if succeeds {
    every number in result {
      if state.items.row((labeling.id, number)) is some(item) { item.kind is :unsettled | :test(_) }
    }
  }

  // Any other real item is given only while it needs votes and nobody holds it. And one that does
  // is never left off a page that has room for it.
  claim if succeeds {
    every number in 0..state.items.count_under(labeling.id) {
      if state.items.row((labeling.id, number)) is some(item)
          and item.kind is :unsettled
          and not item.has_vote_by(labeling.member) {
        if state.panel(labeling.id, labeling.project).judge(item.votes) returns verdict {
          is_wanted = verdict.status is :needs_votes
            and not is_on_hold(state, labeling.id, labeling.project.terms, number, now)
          if result.has(number) { is_wanted } else { not is_wanted or result.size == 10 }
        }
      }
    }
  }

  // It has as many tests as are wanted, unless another would be over half of it, or the labeler has
  // answered all of the project's other tests.
  claim if succeeds and tests_wanted(state.panel(labeling.id, labeling.project)) returns due {
    tests = result.count(number => state.items.row((labeling.id, number))?.is_test() == true)
    tests <= due
      and 2 * tests <= result.size
      and if tests < due and 2 * tests < result.size {
        every number in 0..state.items.count_under(labeling.id) {
          if state.items.row((labeling.id, number)) is some(item) and item.is_test() {
            result.has(number) or item.votes.any(vote => vote.labeler == labeling.member)
          }
        }
      }
  }

  id = labeling.id
  item_count = state.items.count_under(id)
  if state.items.count_by(it => it.tests, id) < labeling.project.terms.trial_tests {
    fail error.conflict("the manager hasn't finished uploading", code: "not_ready")
  }

  panel = state.panel(id, labeling.project)
  held = held_items(state, id, labeling.project.terms, now)
  wanted = tests_wanted(panel)
  all_tests = test_numbers(state, id)
  page = dealing.deal(item_count, all_tests, wanted, edit rng, order_seed, number => {
    use_for(labeling.member, state.item(id, number), held.has(number), panel)
  })

  prove every n in page {
    all_tests.has(n) == (use_for(labeling.member, state.item(id, n), held.has(n), panel) is :test)
  }

  prove page.count(n => all_tests.has(n))
    == page.count(n => state.items.row((id, n))?.is_test() == true)
  page
}

fn test_numbers(state: State, project_id: Str) -> Set<Int> {
  claim every number: Int {
    result.has(number) == (state.items.row((project_id, number))?.is_test() == true)
  }

  Set.of(state.items.all_with_key(it => it.tests, project_id).keys().map(key => key.1))
}

fn use_for(member: Str, item: Item, is_held: Bool, panel: Panel) -> Use {
  claim if result is not :neither {
    every vote in item.votes { vote.labeler != member }
  }

  claim if item.kind is :unsettled and not is_held and not item.has_vote_by(member) {
    (result is :real) == (panel.judge(item.votes).status is :needs_votes)
  } else {
    result is not :real
  }

  claim (result is :test) == (item.is_test() and not item.has_vote_by(member))

  if item.has_vote_by(member) { return :neither }
  if item.is_test() { return :test }
  if not is_held and item.needs_votes(panel) { :real } else { :neither }
}

spec fn is_on_hold(state: State, project_id: Str, terms: Terms, number: Int, now: Moment) -> Bool {
  any member: Text {
    state.labelers.row((project_id, member)) is some(labeler)
      and labeler.is_active
      and not labeler.is_disqualified
      and not labeler.card.is_below_floor(terms)
      and labeler.page is some(page)
      and now < page.held_until
      and page.numbers.has(number)
  }
}

fn held_items(state: State, project_id: Str, terms: Terms, now: Moment) -> Set<Int> {
  claim every number: Int {
    result.has(number) == is_on_hold(state, project_id, terms, number, now)
  }

  var held = Set<Int>()
  for row in state.labelers.all().under(project_id) {
    invariant every number in held { is_on_hold(state, project_id, terms, number, now) }
    invariant every member: Text {
      if state.labelers.row((project_id, member)) is some(labeler)
          and not _rest.rows_left().has((project_id, member))
          and labeler.is_active
          and not labeler.is_disqualified
          and not labeler.card.is_below_floor(terms)
          and labeler.page is some(page)
          and now < page.held_until {
        every number in page.numbers { held.has(number) }
      }
    }

    prove state.labelers.row((project_id, row.key().1)) == some(row.value())
    labeler = row.value()
    if not labeler.is_active or labeler.is_dropped(terms) { continue }
    if labeler.page is some(page) and now < page.held_until { held.extend(page.numbers) }
  }

  held
}
