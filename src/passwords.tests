// Tests of changing a password.
import json
import server/scenarios { Reply, TestClient, anonymous, as_user, kill, start }
import ./clients { log_in, with_server }
import ./spam { Team }

with scenarios

const old_password = "ann password"
const new_password = "another long password"

fn change_password(member: TestClient, from: Str, to: Str) -> Reply {
  member.post("/password", json.object().put("password", from).put("new_password", to).finish())
}

fn log_in_with(password: Str) -> Reply {
  anonymous().post("/login", json.object().put("name", "ann").put("password", password).finish())
}

fn is_signed_in(member: TestClient) -> Bool {
  status = member.get("/projects").status()
  expect status is 200 | 401
  status == 200
}

test "a new password ends all of a member's sessions, and the old one no longer logs in" {
  with_server(() => {
    team = Team.with_cheat()
    (first, second) = (team.ann, log_in("ann"))
    export = first.get("{team.path}/export").body
    wrong = change_password(first, "not her password", new_password)
    expect wrong.status() == 403 and wrong.text_at("error") == "bad_password"
    expect change_password(first, old_password, "short").status() == 400
    expect is_signed_in(first) and is_signed_in(second)

    changed = change_password(first, old_password, new_password)
    expect changed.status() == 200
    for _ in 0..2 {
      expect as_user("ann").with_login(changed, "token").get("{team.path}/export").body == export
      expect not is_signed_in(first) and not is_signed_in(second) and is_signed_in(team.bo)
      expect log_in_with(old_password).status() == 401 and log_in_with(new_password).status() == 200
      kill()
      start([])
    }
  })
}
