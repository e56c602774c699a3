// Runs the largest project through the built server: 20,000 of the longest texts, in 50 categories.
// Labelers finish it, the server is killed, and the export has to be whole and right.
import exec
import json { Json }
import web
import ./built { Created, NewItem, Page, sign_up, start }

const item_count = 20_000
const test_count = 1_000
const category_count = 50

data Row { text: Text, label: Text? }
data Export is Json { labeled: List<Row>, unresolved: List<Row> }

// Each text begins with its category.
fn truth(text: Str) -> Text { text.cut(' ').0 }

fn new_item(number: Int) -> NewItem {
  text = "c{number % category_count} {number} ".pad_end(2_000, 'x')
  NewItem { text, answer: if number < test_count { truth(text) } else { none } }
}

fn upload(manager: web.Client, id: Str, from: Int, count: Size) -> Int? {
  body = json.object().put("items", List.filled_by(count, i => new_item(from + i))).finish()
  manager.send("/projects/{id}/items", web.Request { method: "POST", body: :json(body) }).status()
}

fn work(labeler: web.Client, id: Str) {
  loop {
    reply = labeler.request("/projects/{id}/pages", web.Request { method: "POST" })
    if reply.status == 204 { return }
    page = json.decode<Page>(reply.body)
    labels = json.object().put("labels", page.texts.map(text => truth(text))).finish()
    _ = labeler.post("/projects/{id}/pages/{page.id}/labels", :json(labels))
  }
}

fn main() {
  var server = start()
  manager = sign_up("ann")
  categories = List.filled_by(category_count, i => "c{i}")
  project = json.object().put("name", "Large").put("categories", categories).finish()
  id = manager.post_json<Created>("/projects", project).id

  for from in 0..item_count by 10_000 {
    if upload(manager, id, from, 10_000) != some(200) { panic("an upload was refused") }
  }

  if upload(manager, id, item_count, 1) != some(409) { panic("one item too many wasn't refused") }

  for name in ["bo", "cy"] {
    labeler = sign_up(name)
    _ = manager.request("/projects/{id}/labelers/{name}", web.Request { method: "PUT" })
    work(labeler, id)
  }

  _ = exec.stop(server, :kill, 0s)
  server = start()
  download = web.Request { max_body: 64 << 20 }
  export = json.decode<Export>(manager.request("/projects/{id}/export", download).body)
  if export.labeled.size != item_count - test_count or not export.unresolved.is_empty() {
    panic("{export.labeled.size} items are labeled, and {export.unresolved.size} unresolved")
  }

  if export.labeled.any(row => row.label != truth(row.text)) { panic("a label is wrong") }
  if exec.stop(server, :term, 10s) is not :exited(0) { panic("the server didn't stop cleanly") }
}
