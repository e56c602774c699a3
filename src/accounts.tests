import json
import random
import server/scenarios { Reply, anonymous, as_user }
import ./clients { new_project, sign_up, with_server }
import ./main

with scenarios

fn try_to_join(name: Str) -> Reply {
  login = json.object().put("name", name).put("password", "a long password")
  anonymous().post("/join", login.finish())
}

test "an email address is refused as a name, since no manager could add it" {
  with_server(() => {
    refused = try_to_join("bo@example.com")
    expect refused.status() == 400 and refused.text_at("error") == "bad_name"
    expect try_to_log_in("bo@example.com").status() == 401
  })
}

// These mean something in a path or an address, or change with their case.
const name_parts: List<Text> = [
  "bo", "Cy", "@", "@example.com", ".", "/", "\\", "%", "%2F", ";", "?", "#", "+", " ", "é", "İ",
]

test "any name is either refused, or can be added to a project and removed" (seed: Int) {
  var rng = random.new(seed)
  with_server(() => {
    ann = sign_up("ann")
    project = new_project(ann)
    for name in Set.of(List.filled_by(10, _ => odd_name(edit rng))) {
      joined = try_to_join(name)
      if joined.status() != 200 {
        expect joined.text_at("error") == "bad_name"
        continue
      }

      member = as_user(name).with_login(joined)
      place = "{project}/labelers/{name.percent_encode()}"
      expect ann.put(place, "").status() == 204
      expect member.get("/projects").int_at("labeling.size") == 1
      expect ann.delete(place).status() == 204
      expect member.get("/projects").int_at("labeling.size") == 0
    }
  })
}

fn odd_name(edit rng: random.Rng) -> Text {
  List.filled_by(1 + rng.below(3), _ => copy name_parts[rng.below(name_parts.size)]).join("")
}

fn join_with(name: Str, code: Str) -> Reply {
  login = json.object().put("name", name).put("password", "a long password").put("code", code)
  anonymous().post("/join", login.finish())
}

fn try_to_log_in(name: Str) -> Reply {
  login = json.object().put("name", name).put("password", "a long password")
  anonymous().post("/login", login.finish())
}

fn is_bad_code(reply: Reply) -> Bool {
  reply.status() == 403 and reply.text_at("error") == "bad_code"
}

test "once there's a join code, signing up needs it, and logging in doesn't" {
  with_server(() => {
    ann = as_user("ann").with_login(try_to_join("ann"))
    expect join_with("bo", "anything").status() == 200

    scenarios.start(["JOIN_CODE=plum-tree-42"])
    expect ann.get("/projects").status() == 200 and try_to_log_in("ann").status() == 200
    expect is_bad_code(try_to_join("cy")) and is_bad_code(join_with("cy", "Plum-tree-42"))
    expect try_to_log_in("cy").status() == 401

    joined = join_with("cy", "plum-tree-42")
    expect joined.status() == 200
    expect as_user("cy").with_login(joined).get("/projects").status() == 200
  })
}

test "the server doesn't start with an empty join code" {
  scenarios.run(main.main, autostart: false, () => {
    server = scenarios.start_command("JOIN_CODE=")
    expect server.wait_for_exit(10s) == 2 and server.stderr().contains("JOIN_CODE")
  })
}
