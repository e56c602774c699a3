// Times each page that the built server deals to a labeler, and each answer. If those with a test
// were slower or quicker, a labeler could learn when it's safe not to try.
import exec
import json
import web
import ./built { Created, NewItem, Page, sign_up, start }

const item_count = 20_000

data Timed { has_test: Bool, is_full: Bool, page_wait: Duration, answer_wait: Duration }

fn new_item(number: Int, test_count: Size) -> NewItem {
  if number < test_count {
    NewItem { text: "test {number}", answer: "cat" }
  } else {
    NewItem { text: "item {number}", answer: none }
  }
}

fn new_project(manager: web.Client, test_count: Size, team_size: Size) -> Text {
  id = manager.post_json<Created>("/projects", `{"name":"Timed","categories":["cat","dog"]}`).id
  for from in 0..item_count by 10_000 {
    items = List.filled_by(10_000, i => new_item(from + i, test_count))
    _ = manager.post("/projects/{id}/items", :json(json.object().put("items", items).finish()))
  }

  for i in 0..team_size {
    _ = manager.request("/projects/{id}/labelers/labeler{i}", web.Request { method: "PUT" })
  }

  id
}

fn time_page(labeler: web.Client, id: Str) -> Timed? {
  asked = Clock.monotonic()
  reply = labeler.request("/projects/{id}/pages", web.Request { method: "POST" })
  page_wait = Clock.monotonic() - asked
  if reply.status == 204 { return none }
  page = json.decode<Page>(reply.body)
  labels = json.object().put("labels", List.filled(page.texts.size, "cat")).finish()
  answered = Clock.monotonic()
  _ = labeler.post("/projects/{id}/pages/{page.id}/labels", :json(labels))
  answer_wait = Clock.monotonic() - answered
  has_test = page.texts.any(text => text.starts_with("test"))
  Timed { has_test, is_full: page.texts.size == 10, page_wait, answer_wait }
}

// They take turns until there's no work. Returns the full pages, less each labeler's first few.
fn time_pages(team: [web.Client], id: Str, skipped_each: Size) -> List<Timed> {
  var pages = List<Timed>()
  loop {
    round = team.filter_map(labeler => time_page(labeler, id))
    if round.is_empty() {
      return pages[skipped_each * team.size..].filter(page => page.is_full)
    }

    pages += round
  }
}

// Pairs each page that had a test with each that had none.
fn check_alike(pages: [Timed], what: Str, wait: fn(Timed) -> Duration) {
  tested = pages.filter(page => page.has_test).map(page => wait(page))
  untested = pages.filter(page => not page.has_test).map(page => wait(page))
  slower = tested.sum(one => untested.count(other => one > other))
  percent = 100 * slower / (tested.size * untested.size)
  Console.print("{what} with a test was the slower in {percent}% of pairs")

  // At least five standard deviations either way. A busy machine slows both kinds alike.
  if not (30 <= percent <= 70) { panic("the wait for {what} says whether it has a test") }
}

pub fn check_team(size: Size, test_count: Size, skipped_each: Size) {
  server = start()
  (manager, team) = (sign_up("ann"), List.filled_by(size, i => sign_up("labeler{i}")))
  pages = time_pages(team, new_project(manager, test_count, size), skipped_each)
  check_alike(pages, "a page", page => page.page_wait)
  check_alike(pages, "the answer to a page", page => page.answer_wait)

  if exec.stop(server, :term, 10s) is not :exited(0) { panic("the server didn't stop cleanly") }
}
