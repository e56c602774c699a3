// Times each page that the built server deals to a labeler. If those with a test were slower, a
// labeler could tell when it's safe not to try.
import exec
import json
import web
import ./built { Created, NewItem, Page, sign_up, start }

const item_count = 20_000
const test_count = 100

data Timed { has_test: Bool, wait: Duration }

fn new_item(number: Int) -> NewItem {
  if number < test_count {
    NewItem { text: "test {number}", answer: "cat" }
  } else {
    NewItem { text: "item {number}", answer: none }
  }
}

fn time_pages(labeler: web.Client, id: Str) -> List<Timed> {
  var pages = List<Timed>()
  loop {
    asked = Clock.monotonic()
    reply = labeler.request("/projects/{id}/pages", web.Request { method: "POST" })
    wait = Clock.monotonic() - asked
    if reply.status == 204 { return pages }
    page = json.decode<Page>(reply.body)
    pages.push(Timed { has_test: page.texts.any(text => text.starts_with("test")), wait })
    labels = json.object().put("labels", List.filled(page.texts.size, "cat")).finish()
    _ = labeler.post("/projects/{id}/pages/{page.id}/labels", :json(labels))
  }
}

fn main() {
  server = start()
  (manager, labeler) = (sign_up("ann"), sign_up("bo"))
  id = manager.post_json<Created>("/projects", `{"name":"Timed","categories":["cat","dog"]}`).id
  for from in 0..item_count by 10_000 {
    items = json.object().put("items", List.filled_by(10_000, i => new_item(from + i))).finish()
    _ = manager.post("/projects/{id}/items", :json(items))
  }

  _ = manager.request("/projects/{id}/labelers/bo", web.Request { method: "PUT" })

  // The first 42 pages all have tests. The other 50 tests fall at random among some 2,000 pages.
  pages = time_pages(labeler, id)[42..]
  (tested, untested) =
    (pages.filter(page => page.has_test), pages.filter(page => not page.has_test))
  slower = tested.sum(page => untested.count(other => page.wait > other.wait))
  percent = 100 * slower / (tested.size * untested.size)

  // Five standard deviations either way. A busy machine slows both kinds alike.
  if not (30 <= percent <= 70) {
    panic("a page with a test was the slower in {percent}% of pairs")
  }

  if exec.stop(server, :term, 10s) is not :exited(0) { panic("the server didn't stop cleanly") }
}
