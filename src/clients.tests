// What the tests of the whole server share. They run it on a simulated network, disk and clock.
import json
import server/scenarios { TestClient, anonymous, as_user }
import ./main

pub fn with_server(scene: fn()) { scenarios.run(main.main, scene) }

pub fn sign_up(name: Str) -> TestClient {
  as_user(name).with_login(anonymous().post("/join", "name={name}&password={name}+password", :form))
}

pub fn log_in(name: Str) -> TestClient {
  as_user(name)
    .with_login(anonymous().post("/login", "name={name}&password={name}+password", :form))
}

// Creates a project whose categories are cat, dog and fox, and returns its path.
pub fn new_project(manager: TestClient, terms: Str = `{}`) -> Text {
  start = `{"categories":["cat","dog","fox"],"name":"`
  created = manager.post("/projects", start + "{manager.name}'s pets" + `","terms":` + terms + "}")
  expect created.status() == 201
  "/projects/{created.text_at("id")}"
}

// Signs someone up, and has the manager add them to the project.
pub fn hire(manager: TestClient, project: Str, name: Str) -> TestClient {
  labeler = sign_up(name)
  expect manager.put("{project}/labelers/{name}", "").status() == 204
  labeler
}

const animals: List<Text> = ["cat", "dog", "fox"]

data Sent { text: Text, answer: Text? }
Sent is json.Json

// Uploads texts such as "dog 4 item of ann". Each begins with its true category, and says whether
// it's a test, so that a simulated labeler can be as right or as wrong as a scene needs.
pub fn upload(manager: TestClient, project: Str, items: Size, tests: Size) {
  real = List.filled_by(items, i => Sent {
    text: "{animals[i % 3]} {i} item of {manager.name}",
    answer: none,
  })

  known = List.filled_by(tests, i => Sent {
    text: "{animals[i % 3]} {i} test of {manager.name}",
    answer: animals[i % 3],
  })

  expect manager.post("{project}/items", json.object().put("items", real + known).finish()).status()
    == 200
}

pub data Given is json.Json { id: Text, texts: List<Text> }

// Returns none if there's no work for this labeler just now.
pub fn take_page(labeler: TestClient, project: Str) -> Given? {
  reply = labeler.post("{project}/pages", "")
  if reply.status() == 204 { return none }
  expect reply.status() == 200
  json.try_decode<Given>(reply.body) else panic("that isn't a page")
}
