// Tests of every route at once. They find the routes by themselves, including any that are added.
import server/access_test { Customer }
import server/request_search
import server/scenarios
import ./clients { log_in, new_project, sign_up, with_server }

with scenarios

fn set_up_team(name: Str) -> Customer {
  (manager, spare) = (sign_up(name), log_in(name))
  terms = `{"min_confidence":60,"vote_limit":2,"accuracy_floor":50,"trial_tests":1}`
  _ = new_project(manager, terms)
  Customer { people: [manager], leavers: [(spare, spare.new_request("POST", "/logout", ""))] }
}

test "each route keeps teams apart" {
  set_time_limit(5m)
  access_test.run(with_server, set_up_team)
}

test "no sequence of requests breaks a rule" (seed: request_search.Seed) {
  request_search.run(with_server, seed, set_up_team)
}
