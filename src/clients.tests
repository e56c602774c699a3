// What the tests of the whole server share. They run it on a simulated network, disk and clock.
// pets.tests and spam.tests have projects that are ready to use.
import json { Json }
import server/scenarios { Reply, TestClient, anonymous, as_user }
import ./main

pub fn with_server(scene: fn()) { scenarios.run(main.main, scene) }

// Whether the server answered with this status and this `error`.
pub fn is_refused(reply: Reply, status: Int, code: Str) -> Bool {
  reply.status() == status and reply.text_at("error") == code
}

data Login is Json { name: Text, password: Text, code: Text? = none }

// Each member has this one, unless a test gives another.
pub fn password_of(name: Str) -> Text { "{name} password" }

pub fn try_to_join(name: Str, password: Str? = none, code: Str? = none) -> Reply {
  login = Login { name, password: password else password_of(name), code }
  anonymous().post("/join", json.encode(login))
}

pub fn try_to_log_in(name: Str, password: Str? = none) -> Reply {
  login = Login { name, password: password else password_of(name) }
  anonymous().post("/login", json.encode(login))
}

pub fn sign_up(name: Str) -> TestClient { as_user(name).with_login(try_to_join(name)) }

pub fn log_in(name: Str) -> TestClient { as_user(name).with_login(try_to_log_in(name)) }

pub fn change_password(member: TestClient, from: Str, to: Str) -> Reply {
  member.post("/password", json.object().put("password", from).put("new_password", to).finish())
}

// `two_worlds` needs a request to copy for this route. One that worked would end the session that
// it goes on to use.
pub fn guess_password(member: TestClient) {
  expect change_password(member, "a guess", "a long password").status() == 403
}

// Returns the project's path. `terms` is JSON.
pub fn create_project(manager: TestClient, name: Str, categories: [Text], terms: Str) -> Text {
  new = json.object().put("name", name).put("categories", categories)
  created = manager.post("/projects", new.raw("terms", terms).finish())
  expect created.status() == 201
  "/projects/{created.text_at("id")}"
}

// Signs someone up, and has the manager add them to the project.
pub fn hire(manager: TestClient, project: Str, name: Str) -> TestClient {
  labeler = sign_up(name)
  expect manager.put("{project}/labelers/{name}", "").status() == 204
  labeler
}

pub data Sent is Json { text: Text, answer: Text? = none }

pub fn send_items(manager: TestClient, project: Str, items: [Sent]) -> Reply {
  manager.post("{project}/items", json.object().put("items", items).finish())
}

pub data Given is Json { id: Text, texts: List<Text> }

// Returns none if there's no work for this labeler just now.
pub fn take_page(labeler: TestClient, project: Str) -> Given? {
  reply = labeler.post("{project}/pages", "")
  if reply.status() == 204 { return none }
  expect reply.status() == 200
  json.try_decode<Given>(reply.body) else panic("that isn't a page")
}

pub fn answer(labeler: TestClient, project: Str, page: Given, label_for: fn(Str) -> Text) -> Reply {
  labels = page.texts.map(text => label_for(text))
  labeler.post("{project}/pages/{page.id}/labels", json.object().put("labels", labels).finish())
}

// Labels one page, and returns its texts. There are none if there was no work.
pub fn work_once(labeler: TestClient, project: Str, label_for: fn(Str) -> Text) -> List<Text> {
  page = take_page(labeler, project) else return []
  expect answer(labeler, project, page, label_for).status() == 204
  page.texts
}

// Labels pages until there are no more, and returns all of their texts.
pub fn work(labeler: TestClient, project: Str, label_for: fn(Str) -> Text) -> List<Text> {
  var seen = List<Text>()
  loop {
    texts = work_once(labeler, project, label_for)
    if texts.is_empty() { return seen }
    seen += texts
  }
}
