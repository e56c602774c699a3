// Tests of every route at once. They find the routes by themselves, including any that are added.
import server/access_test { Customer }
import server/request_search
import server/scenarios
import ./clients {
  hire, log_in, new_project, sign_up, take_page, truth, upload, with_server, work_once,
}

with scenarios

fn set_up_team(name: Str) -> Customer {
  (manager, spare) = (sign_up(name), log_in(name))
  terms = `{"min_confidence":60,"vote_limit":2,"accuracy_floor":50,"trial_tests":1}`
  project = new_project(manager, terms)
  upload(manager, project, items: 30, tests: 3)
  labeler = hire(manager, project, "{name}_labeler")
  leaver = hire(manager, project, "{name}_leaver")
  _ = work_once(labeler, project, truth)
  expect take_page(leaver, project) is not none
  Customer {
    people: [manager, labeler],
    refused: [(labeler, "/projects/:id/* except /projects/:id/pages/*")],
    leavers: [
      (spare, spare.new_request("POST", "/logout", "")),
      (leaver, manager.new_request("DELETE", "{project}/labelers/{name}_leaver", "")),
    ],
  }
}

test "each route keeps teams apart" {
  set_time_limit(5m)

  // Names belong to the whole server, since one person may label for several teams.
  access_test.run(with_server, set_up_team, [
    :shared_input("PUT /projects/:id/labelers/:name", "name"),
  ])
}

test "no sequence of requests breaks a rule" (seed: request_search.Seed) {
  request_search.run(with_server, seed, set_up_team)
}
