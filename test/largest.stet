// Runs the largest project through the built server: 20,000 of the longest texts, in 50 categories.
// Labelers finish it, the server is killed, and the export has to be whole and right.
import json { Json }
import web
import ./helpers/built { NewItem, hire, item_count, sign_up, work_once }

const test_count = 1_000
const category_count = 50

data Row { text: Text, label: Text? }
data Export is Json { labeled: List<Row>, unresolved: List<Row> }

// Each text begins with its category.
fn truth(text: Str) -> Text { text.cut(' ').0 }

fn new_item(number: Int) -> NewItem {
  text = "c{number % category_count} {number} ".pad_end(2_000, 'x')
  NewItem { text, answer: if number < test_count { truth(text) } else { none } }
}

fn main() {
  var server = built.start()
  manager = sign_up("ann")
  id = built.create_full_project(manager, category_count, new_item)
  if built.upload(manager, id, [new_item(item_count)]) != some(409) {
    panic("one item too many wasn't refused")
  }

  for name in ["bo", "cy"] {
    labeler = hire(manager, id, name)
    while work_once(labeler, id, truth) is not none {}
  }

  built.kill(server)
  server = built.start()
  download = web.Request { max_body: 64 << 20 }
  export = json.decode<Export>(manager.request("/projects/{id}/export", download).body)
  if export.labeled.size != item_count - test_count or not export.unresolved.is_empty() {
    panic("{export.labeled.size} items are labeled, and {export.unresolved.size} unresolved")
  }

  if export.labeled.any(row => row.label != truth(row.text)) { panic("a label is wrong") }
  built.stop(server)
}
