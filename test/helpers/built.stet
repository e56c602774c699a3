// What the scripts share, to run the built server and call it.
import exec
import json { Json }
import settings
import web

// The most that a project and an upload may have.
pub const item_count = 20_000
const upload_size = 10_000

// Starts the server, and waits until it says that it's ready.
pub fn start() -> exec.Child {
  program = settings.program("PROGRAM") else panic("PROGRAM isn't set")
  options = exec.Start { output: :pipe, overrides: exec.any_environment() }
  :started(server) = exec.start(program, options) else panic("the server didn't start")
  if Exec.stream(server, :output)?.next() is none { panic("the server didn't start") }
  server
}

pub fn kill(server: exec.Child) { _ = exec.stop(server, :kill, 0s) }

pub fn stop(server: exec.Child) {
  if exec.stop(server, :term, 10s) is not :exited(0) { panic("the server didn't stop cleanly") }
}

data Joined is Json { token: Text }

pub fn sign_up(name: Str) -> web.Client {
  url = settings.url("URL") else panic("URL isn't set")
  var api = web.Client { site: web.site(url) }
  login = json.object().put("name", name).put("password", "a long password").finish()
  api.auth = web.bearer_from_secret(api.post_json<Joined>("/join", login).token, url)
  api
}

data Created is Json { id: Text }
pub data NewItem is Json { text: Text, answer: Text? }

// Creates a project with as many items as it can hold, and returns its id. Its categories are c0,
// c1 and so on, and `terms` is JSON.
pub fn create_full_project(
  manager: web.Client,
  category_count: Size,
  new_item: fn(Int) -> NewItem,
  terms: Str = `{}`,
) -> Text {
  categories = List.filled_by(category_count, i => "c{i}")
  project = json.object().put("name", "Large").put("categories", categories).raw("terms", terms)
  id = manager.post_json<Created>("/projects", project.finish()).id
  for from in 0..item_count by upload_size {
    items = List.filled_by(upload_size, i => new_item(from + i))
    if upload(manager, id, items) != some(200) { panic("an upload was refused") }
  }

  id
}

// Returns the reply's status.
pub fn upload(manager: web.Client, id: Str, items: [NewItem]) -> Int? {
  body = json.object().put("items", items).finish()
  manager.send("/projects/{id}/items", web.Request { method: "POST", body: :json(body) }).status()
}

// Signs someone up, and has the manager add them to the project.
pub fn hire(manager: web.Client, id: Str, name: Str) -> web.Client {
  labeler = sign_up(name)
  _ = manager.request("/projects/{id}/labelers/{name}", web.Request { method: "PUT" })
  labeler
}

data Page is Json { id: Text, texts: List<Text> }

// A page's texts, and how long its labeler waited to get it and to have their answers saved.
pub data Answered { texts: List<Text>, page_wait: Duration, answer_wait: Duration }

// Labels one page. Returns none if there was no work.
pub fn work_once(labeler: web.Client, id: Str, label_for: fn(Str) -> Text) -> Answered? {
  asked = Clock.monotonic()
  reply = labeler.request("/projects/{id}/pages", web.Request { method: "POST" })
  page_wait = Clock.monotonic() - asked
  if reply.status == 204 { return none }

  page = json.decode<Page>(reply.body)
  labels = json.object().put("labels", page.texts.map(text => label_for(text))).finish()
  sent = Clock.monotonic()
  _ = labeler.post("/projects/{id}/pages/{page.id}/labels", :json(labels))
  answer_wait = Clock.monotonic() - sent
  Answered { texts: page.texts, page_wait, answer_wait }
}
