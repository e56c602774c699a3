import tasks
import server/scenarios { Reply, kill, start, wait }
import server/two_worlds
import ./clients { answer, guess_password, hire, is_refused, take_page, with_server, work_once }
import ./pets { new_project, truth, upload }
import ./spam { Team, as_bo, ids, texts }

with scenarios

test "a correction rescores everyone at once, and undoing it puts everything back" {
  with_server(() => {
    team = Team.with_wrong_tests()
    at_first = team.everything()
    expect team.standings() == ["bo below_floor 2/5", "cy trusted 0/5"]
    for item in 0..5 { expect team.exported(item) == "labeled spam spam 86.76 1" }

    team.set_answer(8, "ham")
    expect team.standings() == ["bo trusted 1/5", "cy trusted 1/5"]
    for item in 0..5 { expect team.exported(item) == "needs_votes null ham 59.02 2" }
    expect take_page(team.bo, team.path) is none

    team.set_answer(9, "ham")
    expect team.standings() == ["bo trusted 0/5", "cy below_floor 2/5"]
    expect team.manager.get("{team.path}/labelers").json_at("labelers.1.confusions")
      == `[{"answer":"ham","said":"spam","times":2}]`
    for item in 0..5 { expect team.exported(item) == "labeled ham ham 91.72 1" }

    corrected = team.everything()
    kill()
    start([])
    expect team.everything() == corrected

    for test in [8, 9] { team.set_answer(test, "spam") }
    expect team.everything() == at_first
  })
}

test "a removed labeler is rescored too, and their votes come back in the order that they were cast" {
  with_server(() => {
    team = Team.with_wrong_tests(vote_limit: 1)
    expect team.manager.delete("{team.path}/labelers/bo").status() == 204
    team.set_answer(8, "ham")
    expect team.standings() == ["bo trusted 1/5", "cy trusted 1/5"]
    expect team.manager.get("{team.path}/labelers").json_at("labelers.0.active") == "false"
    expect team.bo.post("{team.path}/pages", "").status() == 404
    for item in 0..5 {
      expect team.exported(item) == "at_vote_limit null ham 74.23 1"
    }
  })
}

test "a page holds nothing while its labeler is below the floor, but is still theirs" {
  with_server(() => {
    team = Team.with_wrong_tests()
    Team { path, bo, cy, .. } = team
    expect team.upload([10, 11, 12]).status() == 200
    of_cy = take_page(cy, path) else panic("there's work")
    expect of_cy.texts.sorted() == texts([10, 11, 12])

    team.set_answer(8, "ham")
    expect take_page(bo, path) is none

    team.set_answer(9, "ham")
    for refused in [cy.post("{path}/pages", ""), answer(cy, path, of_cy, _ => "spam")] {
      expect is_refused(refused, 403, "below_floor")
    }

    of_bo = take_page(bo, path) else panic("there's work")
    expect of_bo.texts.sorted() == texts([10, 11, 12])

    team.set_answer(9, "spam")
    expect take_page(cy, path) == of_cy
    expect answer(cy, path, of_cy, _ => "spam").status() == 204
    expect answer(bo, path, of_bo, _ => "ham").status() == 204
  })
}

test "once its labeler is back, a page holds its items for the rest of its 15 minutes" {
  with_server(() => {
    team = Team.with_wrong_tests()
    expect team.upload([10]).status() == 200
    expect take_page(team.cy, team.path) is not none
    for test in [8, 9] { team.set_answer(test, "ham") }
    wait(14m)
    team.set_answer(9, "spam")
    expect take_page(team.bo, team.path) is none
    wait(1m)
    expect take_page(team.bo, team.path)?.texts == texts([10])
  })
}

test "a withdrawn test keeps its votes, but is scored for nobody and goes on no page" {
  with_server(() => {
    team = Team.with_wrong_tests()
    for _ in 0..2 { team.delete_answer(9) }
    expect team.standings() == ["bo on_trial 1/4", "cy on_trial 0/4"]
    for item in 0..5 {
      expect team.exported(item) == "needs_votes null spam 70.64 2"
    }

    export = team.manager.get("{team.path}/export")
    expect ids(export, "labeled") == [] and ids(export, "unresolved") == [0, 1, 2, 3, 4]

    expect ids(team.tests(), "tests") == [8, 5, 6, 7, 9]
    expect team.tests().json_at("tests.4")
      == `{"id":9,"text":"text 09","answer":null,"votes":2,"mistakes":0,`
        + `"said":[{"category":"spam","times":1},{"category":"ham","times":1}]}`
    expect team.manager.get(team.path).json_at("items")
      == `{"tests":4,"labeled":0,"needs_votes":5,"at_vote_limit":0,"settled":0,"withdrawn":1}`

    di = hire(team.manager, team.path, "di")
    expect is_refused(di.post("{team.path}/pages", ""), 409, "not_ready")
    expect team.upload([10], "spam").json_at("ids") == "[10]"
    expect take_page(di, team.path)?.texts.sorted() == texts([0, 1, 2, 3, 4, 5, 6, 7, 8, 10])
  })
}

test "restoring a withdrawn test puts everything back" {
  with_server(() => {
    team = Team.with_wrong_tests()
    at_first = team.everything()
    for test in 5..10 { team.delete_answer(test) }
    expect team.standings() == ["bo on_trial 0/0", "cy on_trial 0/0"]
    kill()
    start([])
    for test in 5..10 { team.set_answer(test, "spam") }
    expect team.everything() == at_first
  })
}

test "a vote on a test that was withdrawn while its page was out isn't taken for real work" {
  with_server(() => {
    team = Team.before_work()
    page = take_page(team.bo, team.path) else panic("there's work")
    for test in 5..10 { team.delete_answer(test) }
    expect answer(team.bo, team.path, page, as_bo).status() == 204
    expect team.standings() == ["bo on_trial 0/0", "cy on_trial 0/0"]

    // Each of them is scored once it's back, and none is given to him again.
    for test in 5..10 { team.set_answer(test, as_bo(texts([test])[0])) }
    expect team.standings() == ["bo trusted 0/5", "cy on_trial 0/0"]
    expect team.upload([10]).status() == 200
    expect work_once(team.bo, team.path, as_bo) == texts([10])
  })
}

test "a settled item has the manager's label, scores nobody and goes on no page, until it's reopened" {
  with_server(() => {
    team = Team.with_wrong_tests()
    (labelers, tests) = (team.manager.get("{team.path}/labelers"), team.tests())
    team.set_answer(2, "ham")
    expect ids(team.manager.get("{team.path}/export"), "labeled") == [0, 1, 2, 3, 4]
    expect team.exported(2) == "settled ham spam null 1"
    expect team.manager.get("{team.path}/labelers").body == labelers.body
      and team.tests().body == tests.body

    expect team.upload([10]).status() == 200
    team.set_answer(10, "spam")
    expect team.manager.get("{team.path}/export").json_at("labeled.5")
      == `{"id":10,"text":"text 10","status":"settled","label":"spam","best_guess":null,`
        + `"confidence":null,"votes":0}`
    expect take_page(team.cy, team.path) is none
    expect team.manager.get(team.path).json_at("items")
      == `{"tests":5,"labeled":4,"needs_votes":0,"at_vote_limit":0,"settled":2,"withdrawn":0}`

    for item in [2, 10] { team.delete_answer(item) }
    expect team.exported(2) == "labeled spam spam 86.76 1"
    expect take_page(team.cy, team.path)?.texts == texts([10])
  })
}

test "a page that's out never changes, and is scored by the answers as they stand" {
  with_server(() => {
    team = Team.before_work()
    _ = work_once(team.bo, team.path, as_bo)
    sent = team.cy.post("{team.path}/pages", "")
    team.delete_answer(9)
    team.set_answer(8, "ham")
    team.set_answer(0, "spam")
    expect team.cy.post("{team.path}/pages", "").body == sent.body

    expect work_once(team.cy, team.path, _ => "spam").size == 10
    expect team.standings() == ["bo on_trial 0/4", "cy on_trial 1/4"]
    for item in 1..5 { expect team.exported(item) == "labeled ham ham 83.99 2" }
    expect team.exported(0) == "settled spam ham null 2"

    team.set_answer(9, "ham")
    expect team.standings() == ["bo trusted 0/5", "cy below_floor 2/5"]
    for item in 1..5 { expect team.exported(item) == "labeled ham ham 91.72 1" }
    expect team.exported(0) == "settled spam ham null 1"
  })
}

test "an upload has to agree with an item as it now stands, and never changes it" {
  with_server(() => {
    team = Team.with_wrong_tests()
    team.set_answer(8, "ham")
    team.delete_answer(9)
    team.set_answer(0, "ham")
    changed = team.everything()
    expect team.upload([8], "ham").json_at("ids") == "[8]"
      and team.upload([0]).json_at("ids") == "[0]"
    for refused in [
      team.upload([8], "spam"),
      team.upload([8]),
      team.upload([0], "ham"),
      team.upload([9], "spam"),
      team.upload([9]),
    ] {
      expect is_refused(refused, 409, "answer_differs")
    }

    expect team.everything() == changed
  })
}

test "a change leaves alone another project that has the same people and item ids" {
  with_server(() => {
    team = Team.with_wrong_tests()
    other = Team { ..team, path: new_project(team.manager, `{"trial_tests":5}`) }
    upload(team.manager, other.path, items: 5, tests: 5)
    expect team.manager.put("{other.path}/labelers/bo", "").status() == 204
    expect work_once(team.bo, other.path, truth).size == 10
    at_first = other.everything()
    for item in 0..10 { team.set_answer(item, "ham") }
    team.delete_answer(9)
    expect other.everything() == at_first
  })
}

test "a change that's refused, or isn't needed, changes nothing" {
  with_server(() => {
    team = Team.with_wrong_tests()
    team.set_answer(8, "ham")
    team.delete_answer(9)
    team.set_answer(0, "ham")
    at_first = team.everything()
    for body in [`{"answer":"ham"}`, `{"answer":"eggs"}`, `{}`, ""] {
      for item in [10, -1] {
        expect team.manager.put(team.answer_path(item), body).status() == 404
      }

      for other in [team.bo, team.cy] {
        expect other.put(team.answer_path(8), body).status() == 404
      }
    }

    for item in [10, -1] {
      expect team.manager.delete(team.answer_path(item)).status() == 404
    }

    for other in [team.bo, team.cy] { expect other.delete(team.answer_path(8)).status() == 404 }
    for body in [`{"answer":"eggs"}`, `{}`, `{"answer":null}`, `{"answer":""}`, `{"answer":1}`] {
      refused = team.manager.put(team.answer_path(5), body)
      expect refused.status() == 400 and refused.text_at("field") == "answer"
    }

    team.set_answer(5, "spam")
    team.set_answer(0, "ham")
    for item in [1, 9] { team.delete_answer(item) }
    expect team.everything() == at_first
  })
}

// Each page is answered before, between or after the changes, and has to end up scored the same.
test "changes that race with answers, and with each other, leave exact scorecards" {
  set_time_limit(120s)
  with_server(() => {
    team = Team.before_work()
    of_bo = take_page(team.bo, team.path) else panic("there's work")
    wait(15m)
    of_cy = take_page(team.cy, team.path) else panic("there's work")
    statuses = simulate(only: [], () => tasks.map_index(6, i => match i {
      0 => answer(team.bo, team.path, of_bo, as_bo).status()
      1 => answer(team.cy, team.path, of_cy, _ => "spam").status()
      2 | 3 => team.manager.put(team.answer_path(8), `{"answer":"ham"}`).status()
      4 => team.manager.delete(team.answer_path(9)).status()
      else => team.manager.put(team.answer_path(0), `{"answer":"spam"}`).status()
    }))

    expect statuses.all(status => status == 204)
    expect team.standings() == ["bo on_trial 0/4", "cy on_trial 1/4"]
    expect team.exported(0) == "settled spam ham null 2"
    for item in 1..5 { expect team.exported(item) == "labeled ham ham 83.99 2" }
  })
}

type Change = correct(Int) | withdraw(Int) | settle(Int)

fn make(team: Team, change: Change) -> Reply {
  match change {
    :correct(item) | :settle(item) => team.manager.put(team.answer_path(item), `{"answer":"ham"}`)
    :withdraw(item) => team.manager.delete(team.answer_path(item))
  }
}

// Cy has answered the page, and Bo has it out. Both call everything spam.
test "labelers are sent the same bytes, whichever text was corrected, withdrawn or settled" {
  set_time_limit(120s)
  other = each(Change.correct(9), :withdraw(7), :settle(0))
  two_worlds.run(with_server, worlds => {
    team = Team.before_work()
    _ = take_page(team.bo, team.path)
    wait(15m)
    _ = work_once(team.cy, team.path, _ => "spam")

    // This spare keeps the project ready if a test is withdrawn.
    expect team.upload([10], "spam").status() == 200
    _ = worlds.secretly_either(
      owner: team.manager,
      outsiders: [team.bo, team.cy],
      () => make(team, :correct(8)),
      () => make(team, other),
    )

    expect work_once(team.bo, team.path, _ => "spam").size == 10
    for labeler in [team.bo, team.cy] {
      expect take_page(labeler, team.path) is none
      guess_password(labeler)
    }
  })
}

// This runs many times, with a crash, a power loss or a disk fault at each write in turn.
test "whatever fails, a correction is saved whole or not at all, and can be sent again" {
  with_server(() => {
    team = Team.with_wrong_tests()
    at_first = team.everything()
    reply = simulate(() => team.manager.put(team.answer_path(8), `{"answer":"ham"}`))
    saved = team.everything()

    team.set_answer(8, "ham")
    expect team.standings() == ["bo trusted 1/5", "cy trusted 1/5"]
    expect saved == team.everything() or (saved == at_first and reply.end is not :status(204))
  })
}
