// Tests of changing a password.
import tasks
import server/scenarios { TestClient, anonymous, as_user, kill, start }
import ./clients {
  change_password, is_refused, log_in, password_of, sign_up, try_to_join, try_to_log_in,
  with_server,
}
import ./spam { Team }

with scenarios

const old_password = password_of("ann")
const new_password = "another long password"

fn is_signed_in(member: TestClient) -> Bool {
  status = member.get("/projects").status()
  expect status is 200 | 401
  status == 200
}

test "a new password ends all of a member's sessions, and the old one no longer logs in" {
  with_server(() => {
    team = Team.with_cheat()
    (first, second) = (team.manager, log_in("ann"))
    export = first.get("{team.path}/export").body
    expect is_refused(change_password(first, "not her password", new_password), 403, "bad_password")
    expect change_password(first, old_password, "short").status() == 400
    expect is_signed_in(first) and is_signed_in(second)

    changed = change_password(first, old_password, new_password)
    expect changed.status() == 200
    for _ in 0..2 {
      expect as_user("ann").with_login(changed, "token").get("{team.path}/export").body == export
      expect not is_signed_in(first) and not is_signed_in(second) and is_signed_in(team.bo)
      expect try_to_log_in("ann", old_password).status() == 401
        and try_to_log_in("ann", new_password).status() == 200
      kill()
      start([])
    }
  })
}

test "a logout ends one session, and a change ends them all, even to the same password" {
  with_server(() => {
    (first, second, third) = (sign_up("di"), log_in("di"), log_in("di"))
    expect first.post("/logout", "").status() == 204
    expect not is_signed_in(first) and is_signed_in(second) and is_signed_in(third)

    changed = change_password(second, password_of("di"), password_of("di"))
    expect changed.status() == 200 and is_signed_in(as_user("di").with_login(changed, "token"))
    expect not is_signed_in(second) and not is_signed_in(third)
    expect try_to_log_in("di").status() == 200
  })
}

test "a new password is refused just when it couldn't sign up, and a refusal changes nothing" {
  candidate = each<Text>(
    "",
    "1234567",
    "é".repeat(7),
    "é".repeat(8),
    "password",
    "12345678",
    "ann",
    "        ",
    "nul \0 inside",
    "xy".repeat(2_048),
    "xy".repeat(2_048) + "z",
  )
  with_server(() => {
    ann = sign_up("ann")
    joined = try_to_join("bo", candidate)
    rows = scenarios.stored_rows()
    status = change_password(ann, old_password, candidate).status()
    expect status is 200 | 400 and status == joined.status()
    is_refused = status == 400
    expect (scenarios.stored_rows() == rows) == is_refused and is_signed_in(ann) == is_refused
    expect try_to_log_in("ann", if is_refused { old_password } else { candidate }).status() == 200
  })
}

test "a change needs a session and both passwords" {
  with_server(() => {
    ann = sign_up("ann")
    expect change_password(anonymous(), old_password, new_password).status() == 401
    for body in [`{"password":"ann password"}`, `{"new_password":"another long password"}`, ""] {
      expect ann.post("/password", body).status() == 400
    }

    expect is_signed_in(ann) and try_to_log_in("ann", old_password).status() == 200
  })
}

test "a member's sessions get ten guesses between them, and then one every 30 s" {
  with_server(() => {
    (sessions, bo) = ([sign_up("ann"), log_in("ann")], sign_up("bo"))
    statuses =
      List.filled_by(15, i => change_password(sessions[i % 2], "guess {i}", new_password).status())
    expect statuses == List.filled(10, 403) + List.filled(5, 429)

    // If a right guess got in now, the limit wouldn't slow a guesser at all.
    expect change_password(sessions[0], old_password, new_password).status() == 429
    expect try_to_log_in("ann", old_password).status() == 200
    expect change_password(bo, password_of("bo"), new_password).status() == 200
    scenarios.wait(30s)
    expect change_password(sessions[0], old_password, new_password).status() == 200
  })
}

test "of two changes at once, just one is made" {
  with_server(() => {
    sessions = [sign_up("ann"), log_in("ann")]
    replies = simulate(
      only: [],
      () => tasks.map_index(
        2,
        i => change_password(sessions[i], old_password, "{new_password} {i}"),
      ),
    )
    expect replies.count(reply => reply.status() == 200) == 1
    for i, reply in replies {
      expect (try_to_log_in("ann", "{new_password} {i}").status() == 200) == (reply.status() == 200)
      expect not is_signed_in(sessions[i])
    }
  })
}

test "a login that races with a change leaves no session behind" {
  with_server(() => {
    ann = sign_up("ann")
    replies = simulate(only: [], () => tasks.map_index(2, i => match i {
      0 => change_password(ann, old_password, new_password)
      else => try_to_log_in("ann", old_password)
    }))

    expect replies[0].status() == 200
    expect replies[1].status() == 401 or not is_signed_in(as_user("ann").with_login(replies[1]))
  })
}

// This runs many times, with a crash, a power loss or a disk fault at each write in turn.
test "whatever fails, the password and its sessions change together or not at all" {
  with_server(() => {
    (first, second) = (sign_up("ann"), log_in("ann"))
    reply = simulate(() => change_password(first, old_password, new_password))
    is_changed = try_to_log_in("ann", new_password).status() == 200
    expect is_changed or reply.end is not :status(200)
    expect try_to_log_in("ann", old_password).status() == if is_changed { 401 } else { 200 }
    expect is_signed_in(first) != is_changed and is_signed_in(second) != is_changed
  })
}

test "neither a password nor the new token is logged or saved, even under an idempotency key" {
  with_server(() => {
    keyed = sign_up("ann").with_header("idempotency-key", "one key")
    since = scenarios.checkpoint()
    changed = change_password(keyed, old_password, new_password)
    for secret in [old_password, new_password, changed.text_at("token")] {
      expect not since.was_logged(secret) and scenarios.count_writes_containing(secret) == 0
    }

    expect change_password(keyed, old_password, new_password).status() == 401
  })
}
