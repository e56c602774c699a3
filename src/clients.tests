// What the tests of the whole server share. They run it on a simulated network, disk and clock.
import server/scenarios { TestClient, anonymous, as_user }
import ./main

pub fn with_server(scene: fn()) { scenarios.run(main.main, scene) }

pub fn sign_up(name: Str) -> TestClient {
  as_user(name).with_login(anonymous().post("/join", "name={name}&password={name}+password", :form))
}

pub fn log_in(name: Str) -> TestClient {
  as_user(name)
    .with_login(anonymous().post("/login", "name={name}&password={name}+password", :form))
}

// Creates a project whose categories are cat, dog and fox, and returns its path.
pub fn new_project(manager: TestClient, terms: Str = `{}`) -> Text {
  start = `{"categories":["cat","dog","fox"],"name":"`
  created = manager.post("/projects", start + "{manager.name}'s pets" + `","terms":` + terms + "}")
  expect created.status() == 201
  "/projects/{created.text_at("id")}"
}

// Signs someone up, and has the manager add them to the project.
pub fn hire(manager: TestClient, project: Str, name: Str) -> TestClient {
  labeler = sign_up(name)
  expect manager.put("{project}/labelers/{name}", "").status() == 204
  labeler
}
