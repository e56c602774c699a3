// Times each page that the built server deals to a labeler, and each answer. If those with a test
// were slower or quicker, a labeler could learn when it's safe not to try.
import exec
import json
import web
import ./built { Created, NewItem, Page, sign_up, start }

const item_count = 20_000
const test_count = 100

data Timed { has_test: Bool, page_wait: Duration, answer_wait: Duration }

fn new_item(number: Int) -> NewItem {
  if number < test_count {
    NewItem { text: "test {number}", answer: "cat" }
  } else {
    NewItem { text: "item {number}", answer: none }
  }
}

fn time_pages(labeler: web.Client, id: Str) -> List<Timed> {
  var pages = List<Timed>()
  loop {
    asked = Clock.monotonic()
    reply = labeler.request("/projects/{id}/pages", web.Request { method: "POST" })
    page_wait = Clock.monotonic() - asked
    if reply.status == 204 { return pages }
    page = json.decode<Page>(reply.body)
    labels = json.object().put("labels", List.filled(page.texts.size, "cat")).finish()
    answered = Clock.monotonic()
    _ = labeler.post("/projects/{id}/pages/{page.id}/labels", :json(labels))
    answer_wait = Clock.monotonic() - answered
    has_test = page.texts.any(text => text.starts_with("test"))
    pages.push(Timed { has_test, page_wait, answer_wait })
  }
}

// Pairs each page that had a test with each that had none.
fn check_alike(pages: [Timed], what: Str, wait: fn(Timed) -> Duration) {
  tested = pages.filter(page => page.has_test).map(page => wait(page))
  untested = pages.filter(page => not page.has_test).map(page => wait(page))
  slower = tested.sum(one => untested.count(other => one > other))
  percent = 100 * slower / (tested.size * untested.size)
  Console.print("{what} with a test was the slower in {percent}% of pairs")

  // Five standard deviations either way. A busy machine slows both kinds alike.
  if not (30 <= percent <= 70) { panic("the wait for {what} says whether it has a test") }
}

fn main() {
  server = start()
  (manager, labeler) = (sign_up("ann"), sign_up("bo"))
  id = manager.post_json<Created>("/projects", `{"name":"Timed","categories":["cat","dog"]}`).id
  for from in 0..item_count by 10_000 {
    items = json.object().put("items", List.filled_by(10_000, i => new_item(from + i))).finish()
    _ = manager.post("/projects/{id}/items", :json(items))
  }

  _ = manager.request("/projects/{id}/labelers/bo", web.Request { method: "PUT" })

  // The first 42 pages all have tests. The other 50 tests fall at random among some 2,000 pages.
  pages = time_pages(labeler, id)[42..]
  check_alike(pages, "a page", page => page.page_wait)
  check_alike(pages, "the answer to a page", page => page.answer_wait)

  if exec.stop(server, :term, 10s) is not :exited(0) { panic("the server didn't stop cleanly") }
}
