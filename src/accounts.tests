import json
import random
import tasks
import server/scenarios { Reply, anonymous, as_user }
import ./clients { new_project, sign_up, with_server }
import ./main

with scenarios

fn try_to_join(name: Str) -> Reply {
  login = json.object().put("name", name).put("password", "a long password")
  anonymous().post("/join", login.finish())
}

test "an email address is refused as a name, since no manager could add it" {
  with_server(() => {
    refused = try_to_join("bo@example.com")
    expect refused.status() == 400 and refused.text_at("error") == "bad_name"
    expect try_to_log_in("bo@example.com").status() == 401
  })
}

// These mean something in a path or an address, or change with their case.
const name_parts: List<Text> = [
  "bo", "Cy", "@", "@example.com", ".", "/", "\\", "%", "%2F", ";", "?", "#", "+", " ", "é", "İ",
]

test "any name is either refused, or can be added to a project, removed and made its manager" (
  seed: Int,
) {
  var rng = random.new(seed)
  with_server(() => {
    ann = sign_up("ann")
    project = new_project(ann)
    for name in Set.of(List.filled_by(10, _ => odd_name(edit rng))) {
      joined = try_to_join(name)
      if joined.status() != 200 {
        expect joined.text_at("error") == "bad_name"
        continue
      }

      member = as_user(name).with_login(joined)
      place = "{project}/labelers/{name.percent_encode()}"
      expect ann.put(place, "").status() == 204
      expect member.get("/projects").int_at("labeling.size") == 1
      expect ann.delete(place).status() == 204
      expect member.get("/projects").int_at("labeling.size") == 0
      expect ann.put("{project}/manager/{name.percent_encode()}", "").status() == 204
      expect member.put("{project}/manager/ann", "").status() == 204
    }
  })
}

fn odd_name(edit rng: random.Rng) -> Text {
  List.filled_by(1 + rng.below(3), _ => copy name_parts[rng.below(name_parts.size)]).join("")
}

fn join_with(name: Str, code: Str) -> Reply {
  login = json.object().put("name", name).put("password", "a long password").put("code", code)
  anonymous().post("/join", login.finish())
}

fn try_to_log_in(name: Str) -> Reply {
  login = json.object().put("name", name).put("password", "a long password")
  anonymous().post("/login", login.finish())
}

fn is_bad_code(reply: Reply) -> Bool {
  reply.status() == 403 and reply.text_at("error") == "bad_code"
}

test "once there's a join code, signing up needs it, and logging in doesn't" {
  with_server(() => {
    ann = as_user("ann").with_login(try_to_join("ann"))
    expect join_with("bo", "anything").status() == 200

    scenarios.start(["JOIN_CODE=plum-tree-42"])
    expect ann.get("/projects").status() == 200 and try_to_log_in("ann").status() == 200
    expect is_bad_code(try_to_join("cy")) and is_bad_code(join_with("cy", "Plum-tree-42"))
    expect try_to_log_in("cy").status() == 401

    joined = join_with("cy", "plum-tree-42")
    expect joined.status() == 200
    expect as_user("cy").with_login(joined).get("/projects").status() == 200
  })
}

test "the server doesn't start with an empty join code" {
  scenarios.run(main.main, autostart: false, () => {
    server = scenarios.start_command("JOIN_CODE=")
    expect server.wait_for_exit(10s) == 2 and server.stderr().contains("JOIN_CODE")
  })
}

const join_code = "plum-tree-42"

fn with_join_code(scene: fn()) {
  scenarios.run(main.main, settings: ["JOIN_CODE={join_code}"], scene)
}

type Cut = Int where 0 <= it < join_code.size

// As JSON.
fn near_misses(cut: Cut, extra: Char) -> List<Text> {
  (start, end) = (join_code[..cut], join_code[cut..])
  texts: List<Text> = [
    start,
    join_code[cut + 1..],
    "{start}{extra}{end}",
    "{join_code}{extra}",
    " {join_code}",
    "{join_code}\n",
    "{join_code}\0",
    join_code.upper_ascii(),
  ]

  texts.map(text => json.quote(text)) + ["null", "true", "42", "[{json.quote(join_code)}]"]
}

test "no route makes an account for anything but the exact code" (cut: Cut, extra: Char) {
  with_join_code(() => {
    expect join_with("ann", join_code).status() == 200
    rows = scenarios.stored_rows()
    for code in near_misses(cut, extra) {
      body = `{"name":"cy","password":"a long password","code":` + code + "}"
      for (method, pattern) in scenarios.served_routes() {
        for path in scenarios.fill_in_path(pattern, ["cy"]) {
          expect is_bad_code(anonymous().call(method, path, body)) == (path == "/join")
        }
      }
    }

    expect scenarios.stored_rows() == rows and try_to_log_in("cy").status() == 401
    expect join_with("cy", join_code).status() == 200 and scenarios.stored_rows() != rows
  })
}

test "a form needs the code too, and without it nobody learns that a name is taken" {
  with_join_code(() => {
    form = "name=cy&password=a+long+password"
    expect is_bad_code(anonymous().post("/join", form, :form))
    expect anonymous().post("/join", "{form}&code={join_code}", :form).status() == 200
    expect is_bad_code(anonymous().post("/join", form, :form))
  })
}

test "guesses are limited even if they come at once, and right codes and logins aren't" {
  with_join_code(() => {
    for i in 0..70 { expect join_with("member{i}", join_code).status() == 200 }
    statuses = tasks.map_index(70, i => join_with("guesser{i}", "guess {i}").status())
    expect statuses.sorted() == List.filled(60, 403) + List.filled(10, 429)

    // If a right guess got in now, the limit wouldn't slow a guesser at all.
    expect join_with("cy", join_code).status() == 429
    expect try_to_log_in("member0").status() == 200
    scenarios.wait(1m)
    expect join_with("cy", join_code).status() == 200
  })
}

test "the join code is in no reply, log or saved data" {
  with_server(() => {
    since = scenarios.checkpoint()
    scenarios.start(["JOIN_CODE={join_code}"])
    keyed = anonymous().with_header("idempotency-key", "one key")
    replies = [
      join_with("cy", join_code),
      join_with("cy", join_code),
      join_with("di", "{join_code}!"),
      join_with("di@example.com", join_code),
      keyed.post("/join", "name=di&password=a+long+password&code={join_code}", :form),
      anonymous().post("/join", `{"code":"` + join_code),
      anonymous().post("/join?code={join_code}", "name=ed&password=a+long+password", :form),
    ]

    expect replies.map(reply => reply.status()) == [200, 409, 403, 400, 200, 400, 403]
    expect replies.all(reply => not reply.contains(join_code))
    expect not since.was_logged(join_code) and not since.output().contains(join_code)
    expect scenarios.count_writes_containing(join_code) == 0
  })
}
