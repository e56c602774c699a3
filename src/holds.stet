// Finds the items that are on someone's page, and so are kept from other labelers for now.
import ./state { State }
import ./terms { Terms }

// How long a page's items are kept from other labelers, so that two aren't asked where one would
// do.
pub const hold_time = 15m

// What claims mean by a hold. It spells the rule out again, so that it can check `held_items`.
pub spec fn is_on_hold(
  state: State,
  project_id: Str,
  terms: Terms,
  number: Int,
  now: Moment,
) -> Bool {
  any member: Text {
    state.labelers.row((project_id, member)) is some(labeler)
      and labeler.is_active
      and not labeler.is_disqualified
      and not labeler.card.is_below_floor(terms)
      and labeler.page is some(page)
      and now < page.held_until
      and page.numbers.has(number)
  }
}

pub fn held_items(state: State, project_id: Str, terms: Terms, now: Moment) -> Set<Int> {
  claim every number: Int {
    result.has(number) == is_on_hold(state, project_id, terms, number, now)
  }

  var held = Set<Int>()
  for row in state.labelers.all().under(project_id) {
    invariant every number in held { is_on_hold(state, project_id, terms, number, now) }
    invariant every member: Text {
      if state.labelers.row((project_id, member)) is some(labeler)
          and not _rest.rows_left().has((project_id, member))
          and labeler.is_active
          and not labeler.is_disqualified
          and not labeler.card.is_below_floor(terms)
          and labeler.page is some(page)
          and now < page.held_until {
        every number in page.numbers { held.has(number) }
      }
    }

    prove state.labelers.row((project_id, row.key().1)) == some(row.value())
    labeler = row.value()
    if not labeler.is_active or labeler.is_dropped(terms) { continue }
    if labeler.page is some(page) and now < page.held_until { held.extend(page.numbers) }
  }

  held
}
