// Tests of every route at once. They find the routes by themselves, including any that are added.
import json
import server/access_test { Customer }
import server/request_search
import server/scenarios
import ./clients {
  change_password, hire, log_in, password_of, sign_up, take_page, with_server, work_once,
}
import ./pets { new_project, truth, upload }

with scenarios

fn set_up_team(name: Str) -> Customer {
  // The access test needs a change of password that works, and `log_in` needs it to stay the same.
  expect change_password(sign_up(name), password_of(name), password_of(name)).status() == 200
  (manager, spare) = (log_in(name), log_in(name))
  terms = `{"min_confidence":60,"vote_limit":2,"accuracy_floor":50,"trial_tests":1}`
  project = new_project(manager, terms)
  upload(manager, project, items: 30, tests: 3)
  labeler = hire(manager, project, "{name}_labeler")
  leaver = hire(manager, project, "{name}_leaver")
  _ = work_once(labeler, project, truth)
  expect manager.put("{project}/items/30/answer", `{"answer":"cat"}`).status() == 204
  expect take_page(leaver, project) is not none

  // The access test copies this handover. Without one, it would give away the team's own project.
  _ = sign_up("{name}_heir")
  expect manager.put("{new_project(manager)}/manager/{name}_heir", "").status() == 204
  Customer {
    people: [manager, labeler],
    refused: [(labeler, "/projects/:id/* except /projects/:id/pages/*")],
    leavers: [
      (spare, spare.new_request("POST", "/logout", "")),
      (leaver, manager.new_request("DELETE", "{project}/labelers/{name}_leaver", "")),
    ],
  }
}

test "each route keeps teams apart" {
  set_time_limit(5m)

  // Names belong to the whole server, since one person may label for several teams. Both teams
  // have the same categories, and number their items from 0, so only the project's id is their own.
  access_test.run(with_server, set_up_team, [
    :shared_input("PUT /projects/:id/labelers/:name", "name"),
    :shared_input("PUT /projects/:id/items/:item_id/answer", "answer"),
    :shared_input("PUT DELETE /projects/:id/items/:item_id/answer", "item_id"),
  ])
}

test "no sequence of requests breaks a rule" (seed: request_search.Seed) {
  request_search.run(with_server, seed, set_up_team)
}

fn stored_bytes() -> Int {
  scenarios.stored_rows().sum(row => row.key.size + row.value.size)
}

// The store keeps a write's reply for a day if it came with an idempotency key. So every text and
// category here is long, and a route that keeps any of them stands out.
test "no request without a body stores more than a short row or two" {
  with_server(() => {
    ann = sign_up("ann")
    categories = List.filled_by(20, i => "{i}".pad_end(100, 'c'))
    new = json.object().put("name", "Long").put("categories", categories)
    id = ann.post("/projects", new.object("terms", json.object().put("trial_tests", 1)).finish())
      .text_at("id")
    real = json.object().put("text", "r".repeat(2_000)).finish()
    known = json.object().put("text", "t".repeat(2_000)).put("answer", categories[0]).finish()
    expect ann.post("/projects/{id}/items", `{"items":[` + "{real},{known}]}").status() == 200
    bo = hire(ann, "/projects/{id}", "bo")
    page = take_page(bo, "/projects/{id}") else panic("there's work")

    for (method, pattern) in scenarios.served_routes() {
      if pattern == "/logout" { continue }  // The routes after it would only answer 401.
      for path in scenarios.fill_in_path(pattern, [id, "ann", "bo", page.id, "0", "1"]) {
        for caller in [bo, ann] {
          before = stored_bytes()
          _ = caller.with_header("idempotency-key", "{method} {path}").call(method, path, "")
          expect stored_bytes() - before < 1_000

          // That request may have removed Bo.
          expect ann.put("/projects/{id}/labelers/bo", "").status() == 204
        }
      }
    }
  })
}
