// Tests of a manager throwing out a labeler's votes, and bringing them back.
import tasks
import server/scenarios { kill, start }
import ./clients { answer, is_refused, sign_up, take_page, with_server, work_once }
import ./spam { Team, texts }

with scenarios

test "a disqualified labeler's items are decided again, and undoing it brings their votes back" {
  with_server(() => {
    team = Team.with_cheat()
    Team { path, manager: ann, bo, cy } = team
    for item in 0..5 { expect team.exported(item) == "labeled ham ham 93.10 1" }
    expect take_page(cy, path) is none

    team.disqualify("bo")
    for item in 0..5 { expect team.exported(item) == "needs_votes null null null 0" }
    expect team.standings() == ["bo disqualified 0/5", "cy on_trial 0/0"]
    expect ann.get("{path}/labelers").json_at("labelers.0.active") == "true"
    expect is_refused(bo.post("{path}/pages", ""), 403, "below_floor")
    for at in 0..5 { expect team.tests().int_at("tests.{at}.votes") == 1 }

    expect work_once(cy, path, _ => "spam").size == 10
    for _ in 0..2 {
      for item in 0..5 { expect team.exported(item) == "labeled spam spam 86.76 1" }
      kill()
      start([])
    }

    team.reinstate("bo")
    expect team.standings() == ["bo trusted 0/5", "cy trusted 0/5"]
    for item in 0..5 { expect team.exported(item) == "needs_votes null ham 67.31 2" }
  })
}

test "it outlasts a removal and a handover, and only the manager can undo it" {
  with_server(() => {
    (team, di, _) = (Team.with_cheat(), sign_up("di"), sign_up("ed"))
    Team { path, manager: ann, bo, .. } = team
    at_first = ann.get("{path}/export").body
    expect ann.delete("{path}/labelers/bo").status() == 204
    expect ann.get("{path}/export").body == at_first

    for _ in 0..2 { team.disqualify("bo") }
    expect ann.put("{path}/labelers/bo", "").status() == 204
    under_di = team.hand_to(di)
    expect under_di.standings() == ["bo disqualified 0/5", "cy on_trial 0/0"]

    disqualified = under_di.everything()
    for caller in [bo, ann] {
      expect caller.put(team.votes_path("bo"), "").status() == 404
      expect caller.delete(team.votes_path("cy")).status() == 404
    }

    for name in ["ed", "zed", "di"] {
      expect di.delete(team.votes_path(name)).status() == 404
      expect di.put(team.votes_path(name), "").status() == 404
    }

    under_di.reinstate("cy")
    expect under_di.everything() == disqualified

    under_di.reinstate("BO")
    expect di.get("{path}/export").body == at_first
  })
}

test "a disqualified labeler's scorecard still follows the tests' answers" {
  with_server(() => {
    team = Team.with_cheat()
    team.disqualify("bo")
    for test in [8, 9] { team.set_answer(test, "ham") }
    expect team.standings()[0] == "bo disqualified 2/5"

    team.reinstate("bo")
    expect team.standings()[0] == "bo below_floor 2/5"
    for item in 0..5 { expect team.exported(item) == "needs_votes null null null 0" }

    for test in [8, 9] { team.set_answer(test, "spam") }
    expect team.standings()[0] == "bo trusted 0/5"
    for item in 0..5 { expect team.exported(item) == "labeled ham ham 93.10 1" }
  })
}

test "a page holds nothing while its labeler is disqualified, but is still theirs" {
  with_server(() => {
    team = Team.with_cheat()
    Team { path, bo, cy, .. } = team
    for item in 0..5 { team.set_answer(item, "spam") }
    expect team.upload([10, 11, 12]).status() == 200
    of_bo = take_page(bo, path) else panic("there's work")
    expect of_bo.texts.sorted() == texts([10, 11, 12]) and take_page(cy, path) is none

    team.disqualify("bo")
    expect is_refused(answer(bo, path, of_bo, _ => "ham"), 403, "below_floor")
    for item in 0..5 { expect team.exported(item) == "settled spam null null 0" }
    of_cy = (take_page(cy, path) else panic("there's work")).texts.sorted()
    expect of_cy.size == 6 and of_cy[3..] == texts([10, 11, 12])
    expect of_cy[..3].all(text => texts([5, 6, 7, 8, 9]).has(text))

    team.reinstate("bo")
    expect take_page(bo, path) == of_bo
    expect answer(bo, path, of_bo, _ => "ham").status() == 204
  })
}

test "answers that race with it are saved or refused whole, and count only once it's undone" {
  with_server(() => {
    team = Team.before_work()
    page = take_page(team.bo, team.path) else panic("there's work")
    statuses = simulate(only: [], () => tasks.map_index(2, i => match i {
      0 => answer(team.bo, team.path, page, _ => "spam").status()
      else => team.manager.delete(team.votes_path("bo")).status()
    }))

    was_saved = team.standings()[0] == "bo disqualified 0/5"
    expect statuses == [if was_saved { 204 } else { 403 }, 204]
    for item in 0..5 { expect team.exported(item) == "needs_votes null null null 0" }

    team.reinstate("bo")
    expect answer(team.bo, team.path, page, _ => "spam").status()
      == if was_saved { 409 } else { 204 }
    for item in 0..5 { expect team.exported(item) == "labeled spam spam 86.76 1" }
  })
}

test "a disqualified labeler can be handed the project only once they're removed, and can undo it" {
  with_server(() => {
    team = Team.with_cheat()
    Team { path, manager: ann, bo, .. } = team
    team.disqualify("bo")
    expect "/projects/{bo.get("/projects").text_at("labeling.0.id")}" == path
    expect is_refused(ann.put("{path}/manager/bo", ""), 409, "is_labeler")
    expect ann.delete("{path}/labelers/bo").status() == 204
    expect bo.post("{path}/pages", "").status() == 404

    under_bo = team.hand_to(bo)
    expect under_bo.standings()[0] == "bo disqualified 0/5"
    expect bo.get("{path}/labelers").json_at("labelers.0.active") == "false"
    for item in 0..5 {
      expect under_bo.exported(item) == "needs_votes null null null 0"
    }

    under_bo.reinstate("bo")
    expect under_bo.standings()[0] == "bo trusted 0/5"
    expect bo.get("{path}/labelers").json_at("labelers.0.active") == "false"
    for item in 0..5 { expect under_bo.exported(item) == "labeled ham ham 93.10 1" }
  })
}

test "the vote limit is filled by the earliest voters who aren't disqualified" {
  with_server(() => {
    team = Team.with_cheat(vote_limit: 1)
    team.disqualify("bo")
    expect work_once(team.cy, team.path, _ => "spam").size == 10
    for item in 0..5 { expect team.exported(item) == "labeled spam spam 86.76 1" }

    team.reinstate("bo")
    for item in 0..5 { expect team.exported(item) == "labeled ham ham 93.10 1" }

    team.disqualify("cy")
    for item in 0..5 { expect team.exported(item) == "labeled ham ham 93.10 1" }

    team.reinstate("cy")
    team.disqualify("bo")
    for item in 0..5 { expect team.exported(item) == "labeled spam spam 86.76 1" }
  })
}

test "a repeat under the same key disqualifies nobody again, even after a restart" {
  with_server(() => {
    team = Team.with_cheat()
    keyed = team.manager.with_header("idempotency-key", "a cheat")
    expect keyed.delete(team.votes_path("bo")).status() == 204
    team.reinstate("bo")
    kill()
    start([])
    expect keyed.delete(team.votes_path("bo")).status() == 204
    expect team.standings()[0] == "bo trusted 0/5"
  })
}
