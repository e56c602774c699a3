// The route by which a labeler gets a page of texts. answers.stet has the one that takes it back.
//
// For a new page, schedule.stet says how many tests are due, holds.stet which items others have
// out, and choosing.stet which ones this labeler may be given. dealing.stet then draws from those.
import json { Json }
import random
import server/http { Request, Response, SignedIn }
import server/rules
import server/verbs { Verbs }
import ./access { Labeling }
import ./choosing
import ./dealing
import ./holds
import ./schedule
import ./state { database, Page, State }
import ./terms { Categories }

pub fn add_routes(edit router: http.Router<Text>) {
  router.with(http.Options { cpu: 2s }, group => group.write("POST /projects/:id/pages", next_page))
}

data PageView is Json { id: Text, categories: Categories, texts: List<Text> }

// A labeler is given the same page until they answer it. If they could pass on one, they could
// dodge the tests, or find them by which texts keep coming back.
fn next_page(caller: SignedIn<Text>, request: Request, id: Str) -> Response {
  // To find that there's no work takes a look at every item, and idle labelers keep asking. So look
  // first in a read, which doesn't hold up other writers.
  (now, look_seed) = (Clock.now(), new_seed())
  has_work = database.read(request, state => {
    labeling = access.as_labeler(state, caller.id, id)
    labeling.labeler.page is not none or choosing.has_real_work(state, labeling, now, look_seed)
  })

  if not has_work { return http.empty(204) }

  // A repeat gets the same page anyway, and each key would store a copy of its texts for a day.
  database.write(request, rules.caller(caller).ignore_idempotency_key(), (state, tx) => {
    fresh = Fresh {
      page_id: tx.new_id(),
      schedule_seed: new_seed(),
      draw_seed: new_seed(),
      order_seed: new_seed(),
      now: tx.now,
    }

    give_page(edit state, tx.user_id, id, fresh)
  })
}

fn new_seed() -> Int { Random.below(Int.max_value()) }

// What a new page needs from outside the stored data.
pub data Fresh { page_id: Text, schedule_seed: Int, draw_seed: Int, order_seed: Int, now: Moment }

// secrecy.stet proves what this gives away, so put new logic here, and not in the handler.
pub fn give_page(edit state: State, user_id: Str, id: Str, fresh: Fresh) -> Response {
  // A new page's order comes from its items' numbers and the seed, and from nothing else.
  claim if (old state).labelers.row((id, user_id))?.page is none
      and state.labelers.row((id, user_id))?.page is some(page) {
    page.numbers == dealing.mix(page.numbers, fresh.order_seed)
  }

  labeling = access.as_labeler(state, user_id, id)
  if labeling.labeler.page is some(page) { return show(state, labeling, page) }

  var rng = random.new(fresh.draw_seed)
  numbers = choosing.choose_items(state, labeling, fresh.now, edit rng, fresh.order_seed, panel => {
    schedule.tests_due(state, labeling, panel, fresh.schedule_seed)
  })

  if numbers.is_empty() { return http.empty(204) }

  page = Page { id: fresh.page_id, numbers, held_until: fresh.now + holds.hold_time }
  _ = state.labelers.update(labeling.key(), labeler => { labeler.page = page })
  show(state, labeling, page)
}

fn show(state: State, labeling: Labeling, page: Page) -> Response {
  texts = page.numbers.map(number => state.text(labeling.id, number))
  http.json_of(200, PageView { id: page.id, categories: labeling.project.categories, texts })
}
