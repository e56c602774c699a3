import json
import random
import tasks
import server/scenarios { anonymous, as_user }
import ./clients { is_refused, password_of, sign_up, try_to_join, try_to_log_in, with_server }
import ./main
import ./pets

with scenarios

test "a member can sign up, log in and change their password with forms" {
  with_server(() => {
    form = "name=ann&password=a+long+password"
    expect anonymous().post("/join", form, :form).status() == 200
    ann = as_user("ann").with_login(anonymous().post("/login", form, :form))
    passwords = "password=a+long+password&new_password=another+password"
    expect ann.post("/password", passwords, :form).status() == 200
    expect try_to_log_in("ann", "another password").status() == 200
  })
}

test "an email address is refused as a name, since no manager could add it" {
  with_server(() => {
    expect is_refused(try_to_join("bo@example.com"), 400, "bad_name")
    expect try_to_log_in("bo@example.com").status() == 401
  })
}

// These mean something in a path or an address, or change with their case.
const name_parts: List<Text> = [
  "bo", "Cy", "@", "@example.com", ".", "/", "\\", "%", "%2F", ";", "?", "#", "+", " ", "é", "İ",
]

test "any name is either refused, or can be added to a project, removed and made its manager" (
  seed: Int,
) {
  var rng = random.new(seed)
  with_server(() => {
    (ann, project) = pets.set_up()
    for name in Set.of(List.filled_by(10, _ => odd_name(edit rng))) {
      joined = try_to_join(name, "a long password")  // One made from the name may be too common.
      if joined.status() != 200 {
        expect joined.text_at("error") == "bad_name"
        continue
      }

      member = as_user(name).with_login(joined)
      place = "{project}/labelers/{name.percent_encode()}"
      expect ann.put(place, "").status() == 204
      expect member.get("/projects").int_at("labeling.size") == 1
      expect ann.delete(place).status() == 204
      expect member.get("/projects").int_at("labeling.size") == 0
      expect ann.put("{project}/manager/{name.percent_encode()}", "").status() == 204
      expect member.put("{project}/manager/ann", "").status() == 204
    }
  })
}

fn odd_name(edit rng: random.Rng) -> Text {
  List.filled_by(1 + rng.below(3), _ => copy name_parts[rng.below(name_parts.size)]).join("")
}

test "once there's a join code, signing up needs it, and logging in doesn't" {
  with_server(() => {
    ann = sign_up("ann")
    expect try_to_join("bo", code: "anything").status() == 200

    scenarios.start(["JOIN_CODE=plum-tree-42"])
    expect ann.get("/projects").status() == 200 and try_to_log_in("ann").status() == 200
    expect is_refused(try_to_join("cy"), 403, "bad_code")
    expect is_refused(try_to_join("cy", code: "Plum-tree-42"), 403, "bad_code")
    expect try_to_log_in("cy").status() == 401

    joined = try_to_join("cy", code: "plum-tree-42")
    expect joined.status() == 200
    expect as_user("cy").with_login(joined).get("/projects").status() == 200
  })
}

test "the server doesn't start with an empty join code" {
  scenarios.run(main.main, autostart: false, () => {
    server = scenarios.start_command("JOIN_CODE=")
    expect server.wait_for_exit(10s) == 2 and server.stderr().contains("JOIN_CODE")
  })
}

const join_code = "plum-tree-42"

fn with_join_code(scene: fn()) {
  scenarios.run(main.main, settings: ["JOIN_CODE={join_code}"], scene)
}

type Cut = Int where 0 <= it < join_code.size

// As JSON.
fn near_misses(cut: Cut, extra: Char) -> List<Text> {
  (start, end) = (join_code[..cut], join_code[cut..])
  texts: List<Text> = [
    start,
    join_code[cut + 1..],
    "{start}{extra}{end}",
    "{join_code}{extra}",
    " {join_code}",
    "{join_code}\n",
    "{join_code}\0",
    join_code.upper_ascii(),
  ]

  texts.map(text => json.quote(text)) + ["null", "true", "42", "[{json.quote(join_code)}]"]
}

test "no route makes an account for anything but the exact code" (cut: Cut, extra: Char) {
  with_join_code(() => {
    expect try_to_join("ann", code: join_code).status() == 200
    rows = scenarios.stored_rows()
    for code in near_misses(cut, extra) {
      body = `{"name":"cy","password":` + json.quote(password_of("cy")) + `,"code":` + code + "}"
      for (method, pattern) in scenarios.served_routes() {
        for path in scenarios.fill_in_path(pattern, ["cy"]) {
          expect is_refused(anonymous().call(method, path, body), 403, "bad_code")
            == (path == "/join")
        }
      }
    }

    expect scenarios.stored_rows() == rows and try_to_log_in("cy").status() == 401
    expect try_to_join("cy", code: join_code).status() == 200 and scenarios.stored_rows() != rows
  })
}

test "a form needs the code too, and without it nobody learns that a name is taken" {
  with_join_code(() => {
    form = "name=cy&password=a+long+password"
    expect is_refused(anonymous().post("/join", form, :form), 403, "bad_code")
    expect anonymous().post("/join", "{form}&code={join_code}", :form).status() == 200
    expect is_refused(anonymous().post("/join", form, :form), 403, "bad_code")
  })
}

test "guesses are limited even if they come at once, and right codes and logins aren't" {
  with_join_code(() => {
    for i in 0..70 {
      expect try_to_join("member{i}", code: join_code).status() == 200
    }

    statuses = tasks.map_index(70, i => try_to_join("guesser{i}", code: "guess {i}").status())
    expect statuses.sorted() == List.filled(60, 403) + List.filled(10, 429)

    // If a right guess got in now, the limit wouldn't slow a guesser at all.
    expect try_to_join("cy", code: join_code).status() == 429
    expect try_to_log_in("member0").status() == 200
    scenarios.wait(1m)
    expect try_to_join("cy", code: join_code).status() == 200
  })
}

test "the join code is in no reply, log or saved data" {
  with_server(() => {
    since = scenarios.checkpoint()
    scenarios.start(["JOIN_CODE={join_code}"])
    keyed = anonymous().with_header("idempotency-key", "one key")
    replies = [
      try_to_join("cy", code: join_code),
      try_to_join("cy", code: join_code),
      try_to_join("di", code: "{join_code}!"),
      try_to_join("di@example.com", code: join_code),
      keyed.post("/join", "name=di&password=a+long+password&code={join_code}", :form),
      anonymous().post("/join", `{"code":"` + join_code),
      anonymous().post("/join?code={join_code}", "name=ed&password=a+long+password", :form),
    ]

    expect replies.map(reply => reply.status()) == [200, 409, 403, 400, 200, 400, 403]
    expect replies.all(reply => not reply.contains(join_code))
    expect not since.was_logged(join_code) and not since.output().contains(join_code)
    expect scenarios.count_writes_containing(join_code) == 0
  })
}
