// The route by which a manager adds texts to a project, with or without their answers.
import error
import json { Json }
import server/http { Request, Response, SignedIn }
import server/verbs { Verbs }
import ./access { Managing }
import ./item { Item, ItemText }
import ./state { database, State }
import ./terms { Category, Name }

// This includes the tests. Dealing a page may look at every item, while other writers wait.
const max_items_per_project = 20_000

pub fn add_routes(edit router: http.Router<Text>) {
  router.with(http.Options { max_body: 32 << 20, cpu: 2s }, group => {
    group.write("POST /projects/:id/items", upload)
  })
}

data NewItem { text: ItemText, answer: Name? }
type NewItems = List<NewItem> where 1 <= it.size <= 10_000, "must have 1 to 10,000 items"
data Upload is Json { items: NewItems }

// One for each item that was sent, in the same order.
data Uploaded is Json { ids: List<Int> }

fn upload(caller: SignedIn<Text>, request: Request, id: Str, sent: Upload) -> Response {
  database.write(request, caller, (state, tx) => {
    managing = access.as_manager(state, tx.user_id, id)
    var ids = List<Int>()
    for position, new in sent.items {
      ids.push(add_item(edit state, managing, new, "items[{position}]"))
    }

    http.json_of(200, Uploaded { ids })
  })
}

// Returns the item's number. A text that the project already has keeps the one that it was given.
fn add_item(edit state: State, managing: Managing, new: NewItem, path: Str) -> Int {
  answer = match new.answer {
    some(name) => some(managing.project.category(name, "{path}.answer"))
    none => none
  }

  if state.texts.find(it => it.text, (managing.id, new.text)) is some(((_, number), _)) {
    if not is_repeat_of(state.item(managing.id, number), answer) {
      conflict =
        error.conflict("was already sent with another answer, or with none", code: "answer_differs")
      fail error.with_field(conflict, "{path}.text")
    }

    return number
  }

  number = state.items.count_under(managing.id)
  if number >= max_items_per_project {
    fail error.conflict("a project has at most 20,000 items", code: "too_many_items")
  }

  state.texts.insert((managing.id, number), new.text)
  state.items.insert((managing.id, number), Item(answer))
  number
}

// An upload never changes an answer, so it has to agree with the item as that now stands.
fn is_repeat_of(item: Item, answer: Category?) -> Bool {
  match item.kind {
    :unsettled | :settled(_) => answer is none
    :test(current) => answer == current
    :withdrawn => false
  }
}
