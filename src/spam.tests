// A small project that Ann creates, and Bo and Cy label for. Items 0 to 4 are real, and items 5 to
// 9 are tests, all uploaded as spam. A test starts from one of the three stories below.
import json
import server/scenarios { Reply, TestClient }
import ./clients { Sent, create_project, hire, send_items, sign_up, work_once }

pub data Team { path: Text, manager: TestClient, bo: TestClient, cy: TestClient }

// Nobody has taken a page yet.
pub fn Team.before_work(vote_limit: Int = 5) -> Team {
  ann = sign_up("ann")
  terms =
    json.object().put("trial_tests", 5).put("min_confidence", 80).put("vote_limit", vote_limit)
  path = create_project(ann, "Mail", ["spam", "ham"], terms.finish())
  team = Team { path, manager: ann, bo: hire(ann, path, "bo"), cy: hire(ann, path, "cy") }
  expect team.upload([0, 1, 2, 3, 4]).status() == 200
  expect team.upload([5, 6, 7, 8, 9], "spam").status() == 200
  team
}

// Tests 8 and 9 are really ham. So Bo, who was right about every test, is below the floor. Cy then
// called it all spam, and is trusted.
pub fn Team.with_wrong_tests(vote_limit: Int = 5) -> Team {
  team = Team.before_work(vote_limit)
  expect work_once(team.bo, team.path, as_bo).size == 10
  expect work_once(team.cy, team.path, _ => "spam").size == 10
  team
}

// Bo called the tests spam and the rest ham. He's trusted, so there's no work left for Cy.
pub fn Team.with_cheat(vote_limit: Int = 5) -> Team {
  team = Team.before_work(vote_limit)
  expect work_once(team.bo, team.path, text => if text < "text 05" { "ham" } else { "spam" }).size
    == 10
  team
}

pub fn texts(numbers: [Int]) -> List<Text> { numbers.map(number => "text {number.zero_pad(2)}") }

// What the texts really are, in `with_wrong_tests`.
pub fn as_bo(text: Str) -> Text {
  if texts([5, 6, 7]).has(text) { "spam" } else { "ham" }
}

pub fn Team.upload(self, numbers: [Int], answer: Str? = none) -> Reply {
  send_items(@manager, @path, texts(numbers).map(text => Sent { text, answer }))
}

pub fn Team.answer_path(self, number: Int) -> Text { "{@path}/items/{number}/answer" }

pub fn Team.set_answer(self, number: Int, answer: Str) {
  body = json.object().put("answer", answer).finish()
  expect @manager.put(@answer_path(number), body).status() == 204
}

pub fn Team.delete_answer(self, number: Int) {
  expect @manager.delete(@answer_path(number)).status() == 204
}

pub fn Team.votes_path(self, name: Str) -> Text { "{@path}/labelers/{name}/votes" }

pub fn Team.disqualify(self, name: Str) {
  expect @manager.delete(@votes_path(name)).status() == 204
}

pub fn Team.reinstate(self, name: Str) {
  expect @manager.put(@votes_path(name), "").status() == 204
}

// Returns the team under its new manager.
pub fn Team.hand_to(self, member: TestClient) -> Team {
  expect @manager.put("{@path}/manager/{member.name}", "").status() == 204
  Team { ..self, manager: member }
}

// One for each labeler, as in "bo trusted 1/5", which is one mistake in five tests.
pub fn Team.standings(self) -> List<Text> {
  listed = @manager.get("{@path}/labelers")
  List.filled_by(listed.int_at("labelers.size"), at => {
    (name, standing) =
      (listed.text_at("labelers.{at}.name"), listed.text_at("labelers.{at}.standing"))
    "{name} {standing} {listed.int_at("labelers.{at}.mistakes")}/{listed.int_at("labelers.{at}.tests")}"
  })
}

// What the export says of an item, from its status on.
pub fn Team.exported(self, number: Int) -> Text {
  export = @manager.get("{@path}/export")
  list = if ids(export, "labeled").has(number) { "labeled" } else { "unresolved" }
  at = ids(export, list).find(number) else panic("that item isn't exported")
  ["status", "label", "best_guess", "confidence", "votes"]
    .map(field => export.json_at("{list}.{at}.{field}").replace(`"`, ""))
    .join(" ")
}

// All that the manager can read.
pub fn Team.everything(self) -> List<Text> {
  ["", "/export", "/labelers", "/tests"].map(route => copy @manager.get("{@path}{route}").body)
}

pub fn Team.tests(self) -> Reply { @manager.get("{@path}/tests") }

pub fn ids(reply: Reply, list: Str) -> List<Int> {
  List.filled_by(reply.int_at("{list}.size"), at => reply.int_at("{list}.{at}.id"))
}
