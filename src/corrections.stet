// The routes by which a manager corrects or withdraws a test, and settles or reopens a real item.
import error
import json { Json }
import server/http { Later, Request, Response, SignedIn }
import server/verbs { Verbs }
import ./access { Managing }
import ./state { database, State }
import ./terms { Category, Name }

pub fn add_routes(edit router: http.Router<Text>) {
  router.with(http.Options { cpu: 2s }, group => {
    group.write("PUT /projects/:id/items/:item_id/answer", put_answer)
    group.write("DELETE /projects/:id/items/:item_id/answer", delete_answer)
  })
}

data NewAnswer is Json { answer: Name }

// The body is read last, so that anyone but the manager gets 404, whatever they send.
fn put_answer(
  caller: SignedIn<Text>,
  request: Request,
  id: Str,
  item_id: Int,
  sent: Later<NewAnswer>,
) -> Response {
  database.write(request, caller, (state, tx) => {
    managing = access.as_manager(state, tx.user_id, id)
    if not state.items.has((managing.id, item_id)) { fail error.not_found() }
    answer = managing.project.category(sent.read().answer, "answer")
    change_answer(edit state, managing, item_id, answer)
    http.empty(204)
  })
}

fn delete_answer(caller: SignedIn<Text>, request: Request, id: Str, item_id: Int) -> Response {
  database.write(request, caller, (state, tx) => {
    managing = access.as_manager(state, tx.user_id, id)
    if not state.items.has((managing.id, item_id)) { fail error.not_found() }
    change_answer(edit state, managing, item_id, none)
    http.empty(204)
  })
}

// Standings and verdicts are worked out from the scorecards, so nothing else has to be mended.
fn change_answer(edit state: State, managing: Managing, number: Int, answer: Category?) {
  var item = state.item(managing.id, number)
  old_answer = item.answer()
  item.set_answer(answer)
  state.items.put((managing.id, number), item)

  // A real item's votes are never scored, even once it's settled.
  if item.answer() == old_answer { return }

  for vote in item.votes {
    was_found = state.labelers.update((managing.id, vote.labeler), labeler => {
      if old_answer is some(truth) { labeler.card.forget(truth, vote.said) }
      if item.answer() is some(truth) { labeler.card.record(truth, vote.said) }
    })

    if not was_found { panic("a labeler's row is never removed") }
  }
}
