// Times the manager's changes in the largest project: 20,000 texts in 50 categories, with a test
// that all of its 200 labelers have voted on. They include a disqualification and a handover.
import json { Json }
import web
import ./helpers/built { NewItem, hire, item_count, sign_up, work_once }

const labeler_count = 200

data Scores { tests: Int, mistakes: Int }
data Progress is Json { out_of_tests: Int }
data Labelers is Json { labelers: List<Scores> }

// The first five are the tests, so each labeler's first page has them all.
fn new_item(number: Int) -> NewItem {
  NewItem { text: "{number} ".pad_end(2_000, 'x'), answer: if number < 5 { "c0" } else { none } }
}

fn change(manager: web.Client, id: Str, number: Int, answer: Str?) {
  request = match answer {
    some(name) => web.Request {
      method: "PUT",
      body: :json(json.object().put("answer", name).finish()),
    }
    none => web.Request { method: "DELETE" }
  }

  send_quickly(manager, "/projects/{id}/items/{number}/answer", request)
}

fn send_quickly(manager: web.Client, path: Url, request: web.Request) {
  asked = Clock.monotonic()
  _ = manager.request(path, request)
  wait = Clock.monotonic() - asked
  Console.print("{request.method} {Str(path)} took {wait}")
  if wait >= 1s { panic("a change took a second or more") }
}

fn check_scores(manager: web.Client, id: Str, expected: Scores) {
  listed = json.decode<Labelers>(manager.request("/projects/{id}/labelers", web.Request {}).body)
  if listed.labelers != List.filled(labeler_count, expected) { panic("a scorecard is wrong") }
}

fn check_out_of_tests(manager: web.Client, id: Str, expected: Int) {
  progress = json.decode<Progress>(manager.request("/projects/{id}", web.Request {}).body)
  if progress.out_of_tests != expected { panic("the wrong number are out of tests") }
}

fn main() {
  var server = built.start()
  manager = sign_up("ann")
  id = built.create_full_project(manager, category_count: 50, new_item, terms: `{"trial_tests":5}`)
  for i in 0..labeler_count {
    if work_once(hire(manager, id, "labeler{i}"), id, _ => "c0") is none {
      panic("there was no work")
    }
  }

  change(manager, id, 0, "c49")
  check_scores(manager, id, Scores { tests: 5, mistakes: 1 })
  change(manager, id, 1, none)
  change(manager, id, item_count - 1, "c1")
  votes: Url = "/projects/{id}/labelers/labeler0/votes"
  send_quickly(manager, votes, web.Request { method: "DELETE" })
  successor = sign_up("di")
  send_quickly(manager, "/projects/{id}/manager/di", web.Request { method: "PUT" })

  built.kill(server)
  server = built.start()
  check_scores(successor, id, Scores { tests: 4, mistakes: 1 })
  check_out_of_tests(successor, id, labeler_count - 1)
  send_quickly(successor, votes, web.Request { method: "PUT" })
  check_out_of_tests(successor, id, labeler_count)
  change(successor, id, 1, "c2")
  check_scores(successor, id, Scores { tests: 5, mistakes: 2 })
  built.stop(server)
}
