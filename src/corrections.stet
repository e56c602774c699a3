// The routes by which a manager corrects or withdraws a test, and settles or reopens a real item.
import error
import json { Json }
import server/http { Later, Request, Response, SignedIn }
import server/verbs { Verbs }
import ./access { Managing }
import ./item { Item }
import ./scorecard { Scorecard }
import ./state { database, is_rescored, Labeler, State }
import ./terms { Category, Name }

pub fn add_routes(edit router: http.Router<Text>) {
  router.with(http.Options { cpu: 2s }, group => {
    group.write("PUT /projects/:id/items/:item_id/answer", put_answer)
    group.write("DELETE /projects/:id/items/:item_id/answer", delete_answer)
  })
}

data NewAnswer is Json { answer: Name }

// The body is read last, so that anyone but the manager gets 404, whatever they send.
fn put_answer(
  caller: SignedIn<Text>,
  request: Request,
  id: Str,
  item_id: Int,
  sent: Later<NewAnswer>,
) -> Response {
  database.write(request, caller, (state, tx) => {
    managing = access.as_manager(state, tx.user_id, id)
    if not state.items.has((managing.id, item_id)) { fail error.not_found() }
    answer = managing.project.category(sent.read().answer, "answer")
    change_answer(edit state, managing, item_id, answer)
    http.empty(204)
  })
}

fn delete_answer(caller: SignedIn<Text>, request: Request, id: Str, item_id: Int) -> Response {
  database.write(request, caller, (state, tx) => {
    managing = access.as_manager(state, tx.user_id, id)
    if not state.items.has((managing.id, item_id)) { fail error.not_found() }
    change_answer(edit state, managing, item_id, none)
    http.empty(204)
  })
}

// Standings and verdicts are worked out from the scorecards, so nothing else has to be mended.
fn change_answer(edit state: State, managing: Managing, number: Int, answer: Category?) {
  claim if succeeds {
    state.items.row((managing.id, number)) is some(item)
      and answer == if item.is_real() { item.settled_as() } else { item.answer() }
  }

  var item = state.item(managing.id, number)
  old_answer = item.answer()
  item.set_answer(answer)
  state.items.put((managing.id, number), item)

  // A real item's votes are never scored, even once it's settled.
  if item.answer() != old_answer { rescore_voters(edit state, managing.id, item, old_answer) }
}

fn rescore_voters(edit state: State, project_id: Str, test: Item, old_answer: Category?) {
  claim every vote in test.votes {
    (old state).labelers.row((project_id, vote.labeler)) is some(was)
      and state.labelers.row((project_id, vote.labeler)) is some(now)
      and is_rescored(was.card, now.card, vote.said, old_answer, test.answer())
  }

  // Nothing changes but those scorecards.
  claim every key: (Text, Text) {
    is_kept(
      (old state).labelers.row(key),
      state.labelers.row(key),
      key.0 == project_id and test.has_vote_by(key.1),
    )
  }

  for done, vote in test.votes {
    invariant every i in 0..done {
      (old state).labelers.row((project_id, test.votes[i].labeler)) is some(was)
        and state.labelers.row((project_id, test.votes[i].labeler)) is some(now)
        and is_rescored(was.card, now.card, test.votes[i].said, old_answer, test.answer())
    }

    invariant every key: (Text, Text) {
      is_kept(
        (old state).labelers.row(key),
        state.labelers.row(key),
        key.0 == project_id and test.votes[..done].any(earlier => earlier.labeler == key.1),
      )
    }

    // Nobody votes twice, so this doesn't disturb a scorecard that's already done.
    prove every i in 0..done { test.votes[i].labeler != vote.labeler }
    var labeler =
      state.labelers.get((project_id, vote.labeler)) else panic("a labeler's row is never removed")
    rescore(edit labeler.card, vote.said, old_answer, test.answer())
    state.labelers.put((project_id, vote.labeler), labeler)
  }
}

spec fn is_kept(was: Labeler?, now: Labeler?, but_for_card: Bool) -> Bool {
  if but_for_card and was is some(before) and now is some(after) {
    identical(after, Labeler { ..before, card: after.card })
  } else {
    identical(now, was)
  }
}

fn rescore(edit card: Scorecard, said: Category, from: Category?, to: Category?) {
  claim is_rescored(old card, card, said, from, to)

  if from is some(truth) { card.forget(truth, said) }
  if to is some(truth) { card.record(truth, said) }
}
