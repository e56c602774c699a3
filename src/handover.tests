import tasks
import server/scenarios { Reply, TestClient, kill, start }
import ./clients { answer, is_refused, sign_up, take_page, with_server }
import ./pets { new_project }
import ./spam { Team, texts }

with scenarios

fn name_manager(caller: TestClient, project: Str, name: Str) -> Reply {
  caller.put("{project}/manager/{name}", "")
}

// The paths of the projects in one of a member's two lists.
fn listed(member: TestClient, list: Str) -> List<Text> {
  reply = member.get("/projects")
  List.filled_by(reply.int_at("{list}.size"), at => "/projects/{reply.text_at("{list}.{at}.id")}")
}

fn manages(member: TestClient, project: Str) -> Bool {
  is_listed = listed(member, "managing").has(project)
  expect member.get("{project}/export").status() == if is_listed { 200 } else { 404 }
  is_listed
}

test "the new manager sees just what the old one did, who is shut out, even after a restart" {
  with_server(() => {
    (team, di, _) = (Team.with_wrong_tests(), sign_up("di"), sign_up("ed"))
    Team { path, manager: ann, .. } = team
    at_first = team.everything()
    under_di = team.hand_to(di)
    for _ in 0..2 {
      for route in ["", "/export", "/labelers", "/tests"] {
        expect ann.get("{path}{route}").status() == 404
      }

      for refused in [
        team.upload([10]),
        ann.put("{path}/labelers/ed", ""),
        ann.delete("{path}/labelers/cy"),
        ann.put(team.answer_path(8), `{"answer":"ham"}`),
        ann.delete(team.answer_path(8)),
        name_manager(ann, path, "ann"),
      ] {
        expect refused.status() == 404
      }

      expect under_di.everything() == at_first
      expect listed(di, "managing") == [path]
      expect listed(ann, "managing") == [] and listed(ann, "labeling") == []
      kill()
      start([])
    }
  })
}

test "the new manager can change the project, and hand it on or back" {
  with_server(() => {
    (team, di, ed) = (Team.with_wrong_tests(), sign_up("di"), sign_up("ed"))
    under_di = team.hand_to(di)
    for test in [8, 9] { under_di.set_answer(test, "ham") }
    expect under_di.upload([10]).json_at("ids") == "[10]"
    _ = under_di.hand_to(ed).hand_to(team.manager)

    expect team.standings() == ["bo trusted 0/5", "cy below_floor 2/5"]
    for item in 0..5 { expect team.exported(item) == "labeled ham ham 91.72 1" }
    expect team.exported(10) == "needs_votes null null null 0"
    expect not manages(di, team.path) and not manages(ed, team.path)
  })
}

test "the team works on, and a page that's out can still be answered" {
  with_server(() => {
    team = Team.with_wrong_tests()
    Team { path, bo, cy, .. } = team
    expect team.upload([10, 11, 12]).status() == 200
    page = take_page(cy, path) else panic("there's work")
    expect page.texts.sorted() == texts([10, 11, 12])
    sent = cy.post("{path}/pages", "")

    under_di = team.hand_to(sign_up("di"))
    expect cy.post("{path}/pages", "").body == sent.body
    expect answer(cy, path, page, _ => "spam").status() == 204
    for item in 10..13 {
      expect under_di.exported(item) == "labeled spam spam 86.76 1"
    }

    expect is_refused(bo.post("{path}/pages", ""), 403, "below_floor")
  })
}

test "only the manager hands a project over, to a member whose name may be in any case" {
  with_server(() => {
    (team, di, _) = (Team.with_wrong_tests(), sign_up("di"), sign_up("ed"))
    Team { path, manager: ann, cy, .. } = team
    for (caller, name, status) in [
      (ann, "ann", 204),
      (ann, "zed", 404),
      (cy, "ed", 404),
      (di, "di", 404),
    ] {
      expect name_manager(caller, path, name).status() == status
      expect manages(ann, path)
    }

    // Nobody else learns that the project is there, who has an account, or who labels for it.
    missing = name_manager(di, "/projects/missing", "ed")
    for name in ["ann", "bo", "ed", "zed"] {
      for caller in [cy, di] { expect name_manager(caller, path, name).body == missing.body }
    }

    expect name_manager(ann, path, "DI").status() == 204
    expect manages(di, path)
  })
}

test "a project counts toward the 100 of whoever manages it now" {
  with_server(() => {
    (team, di, _) = (Team.with_wrong_tests(), sign_up("di"), sign_up("ed"))
    own = List.filled_by(100, _ => new_project(di))
    expect is_refused(name_manager(team.manager, team.path, "di"), 409, "too_many_projects")
    expect manages(team.manager, team.path)

    for name in ["di", "ed"] { expect name_manager(di, own[0], name).status() == 204 }
    _ = team.hand_to(di)
    one_more = di.post("/projects", `{"name":"Pets","categories":["cat","dog"]}`)
    expect is_refused(one_more, 409, "too_many_projects")
  })
}

test "a labeler who has 100 projects is refused for those, and not for being a labeler" {
  with_server(() => {
    Team { path, manager: ann, cy, .. } = Team.with_cheat()
    for _ in 0..100 { _ = new_project(cy) }
    expect is_refused(name_manager(ann, path, "cy"), 409, "too_many_projects")
    expect is_refused(name_manager(ann, path, "bo"), 409, "is_labeler")
  })
}

test "a manager keeps their other projects" {
  with_server(() => {
    (team, di) = (Team.with_wrong_tests(), sign_up("di"))
    second = new_project(team.manager)
    _ = team.hand_to(di)
    expect manages(team.manager, second) and not manages(di, second)
    expect di.get(second).status() == 404
  })
}

test "a labeler can't be made the manager, even if they're below the floor" {
  with_server(() => {
    team = Team.with_wrong_tests()
    at_first = team.everything()
    for name in ["bo", "cy", "CY"] {
      expect is_refused(name_manager(team.manager, team.path, name), 409, "is_labeler")
    }

    expect team.everything() == at_first

    // That's only so of the project that they label for.
    expect name_manager(team.manager, new_project(team.manager), "cy").status() == 204
  })
}

test "a removed labeler can be made the manager, and can't label even once they've handed it on" {
  with_server(() => {
    team = Team.with_wrong_tests()
    Team { path, manager: ann, cy, .. } = team
    expect team.upload([10]).status() == 200
    page = take_page(cy, path) else panic("there's work")
    expect ann.delete("{path}/labelers/cy").status() == 204
    at_first = team.everything()

    under_cy = team.hand_to(cy)
    expect is_refused(cy.put("{path}/labelers/cy", ""), 409, "is_manager")
    expect cy.post("{path}/pages", "").status() == 404
    expect answer(cy, path, page, _ => "spam").status() == 404
    expect under_cy.everything() == at_first
    expect listed(cy, "managing") == [path] and listed(cy, "labeling") == []

    _ = under_cy.hand_to(ann)
    expect is_refused(ann.put("{path}/labelers/cy", ""), 409, "was_manager")
    expect answer(cy, path, page, _ => "spam").status() == 404
    expect team.everything() == at_first
  })
}

test "a former manager can't be added as a labeler, but can manage it again or label for others" {
  with_server(() => {
    (team, di, ed) = (Team.with_cheat(), sign_up("di"), sign_up("ed"))
    Team { path, manager: ann, .. } = team
    at_first = team.everything()
    under_di = team.hand_to(di)
    expect is_refused(di.put("{path}/labelers/ann", ""), 409, "was_manager")
    expect under_di.everything() == at_first and ann.post("{path}/pages", "").status() == 404

    under_ed = under_di.hand_to(ed)
    kill()
    start([])
    for name in ["ann", "DI"] {
      expect is_refused(ed.put("{path}/labelers/{name}", ""), 409, "was_manager")
    }

    expect ed.put("{new_project(ed)}/labelers/ann", "").status() == 204

    _ = under_ed.hand_to(ann)
    expect is_refused(ann.put("{path}/labelers/ann", ""), 409, "is_manager")
    expect is_refused(ann.put("{path}/labelers/ed", ""), 409, "was_manager")
    expect team.everything() == at_first
  })
}

test "a repeat under the same key gets the first reply, and hands nothing over again" {
  with_server(() => {
    (team, di, ed) = (Team.with_wrong_tests(), sign_up("di"), sign_up("ed"))
    Team { path, manager: ann, .. } = team
    keyed = ann.with_header("idempotency-key", "on leave")
    expect name_manager(keyed, path, "di").status() == 204
    expect name_manager(di, path, "ed").status() == 204
    for (caller, status) in [(keyed, 204), (ann, 404)] {
      expect name_manager(caller, path, "di").status() == status
      expect manages(ed, path) and not manages(di, path)
    }

    // Nor does it once she could hand it over again.
    expect name_manager(ed, path, "ann").status() == 204
    kill()
    start([])
    expect name_manager(keyed, path, "di").status() == 204
    expect manages(ann, path) and not manages(di, path)
  })
}

test "a manager who named themselves gets the first reply too, and doesn't get the project back" {
  with_server(() => {
    (team, di) = (Team.with_wrong_tests(), sign_up("di"))
    keyed = team.manager.with_header("idempotency-key", "still mine")
    expect name_manager(keyed, team.path, "ann").status() == 204
    _ = team.hand_to(di)
    expect name_manager(keyed, team.path, "ann").status() == 204
    expect manages(di, team.path) and not manages(team.manager, team.path)
  })
}

// Sends both at once. A test that calls this runs many times, with the server's work in any order.
fn race(first: fn() -> Reply, second: fn() -> Reply) -> List<Int> {
  simulate(only: [], () => tasks.map_index(2, i => {
    if i == 0 { first().status() } else { second().status() }
  }))
}

test "of two handovers at once, just one is made" {
  with_server(() => {
    (team, di, ed) = (Team.with_wrong_tests(), sign_up("di"), sign_up("ed"))
    Team { path, manager: ann, .. } = team
    statuses = race(() => name_manager(ann, path, "di"), () => name_manager(ann, path, "ed"))
    expect statuses.sorted() == [204, 404]
    expect [manages(di, path), manages(ed, path)] == statuses.map(status => status == 204)
    expect not manages(ann, path)
  })
}

test "someone who is added and named at once ends up a labeler or the manager, but not both" {
  with_server(() => {
    (ann, di) = (sign_up("ann"), sign_up("di"))
    path = new_project(ann)
    statuses = race(() => name_manager(ann, path, "di"), () => ann.put("{path}/labelers/di", ""))
    expect statuses == if manages(di, path) { [204, 404] } else { [409, 204] }
    expect listed(di, "managing") + listed(di, "labeling") == [path]
  })
}

test "two managers can't both fill a member's last place" {
  set_time_limit(120s)
  with_server(() => {
    (ann, di, ed) = (sign_up("ann"), sign_up("di"), sign_up("ed"))
    (of_ann, of_ed) = (new_project(ann), new_project(ed))
    for _ in 0..99 { _ = new_project(di) }
    statuses = race(() => name_manager(ann, of_ann, "di"), () => name_manager(ed, of_ed, "di"))
    expect statuses.sorted() == [204, 409]
    expect listed(di, "managing").size == 100
  })
}

test "answers that race with a handover are saved" {
  with_server(() => {
    (team, di) = (Team.with_wrong_tests(), sign_up("di"))
    Team { path, manager: ann, cy, .. } = team
    expect team.upload([10]).status() == 200
    page = take_page(cy, path) else panic("there's work")
    statuses = race(() => name_manager(ann, path, "di"), () => answer(cy, path, page, _ => "spam"))
    expect statuses == [204, 204]
    expect Team { ..team, manager: di }.exported(10) == "labeled spam spam 86.76 1"
  })
}

// This runs many times, with a crash, a power loss or a disk fault at each write in turn.
test "whatever fails, a project has one manager, and a handover can be sent again" {
  with_server(() => {
    (team, di) = (Team.with_wrong_tests(), sign_up("di"))
    Team { path, manager: ann, .. } = team
    at_first = team.everything()
    keyed = ann.with_header("idempotency-key", "on leave")
    reply = simulate(() => name_manager(keyed, path, "di"))
    expect manages(ann, path) != manages(di, path)
    expect manages(di, path) or reply.end is not :status(204)

    expect name_manager(keyed, path, "di").status() == 204
    expect Team { ..team, manager: di }.everything() == at_first
  })
}
