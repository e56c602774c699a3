import server/scenarios { kill, start, wait }
import ./clients { answer, hire, take_page, with_server }
import ./spam { Team, texts }

with scenarios

test "a correction rescores everyone at once, and undoing it puts everything back" {
  with_server(() => {
    team = Team()
    at_first = team.everything()
    expect team.standings() == ["bo below_floor 2/5", "cy trusted 0/5"]
    for item in 0..5 { expect team.exported(item) == "labeled spam spam 86.76 1" }

    team.set_answer(8, "ham")
    expect team.standings() == ["bo trusted 1/5", "cy trusted 1/5"]
    for item in 0..5 { expect team.exported(item) == "needs_votes null ham 59.02 2" }
    expect take_page(team.bo, team.path) is none

    team.set_answer(9, "ham")
    expect team.standings() == ["bo trusted 0/5", "cy below_floor 2/5"]
    expect team.ann.get("{team.path}/labelers").json_at("labelers.1.confusions")
      == `[{"answer":"ham","said":"spam","times":2}]`
    for item in 0..5 { expect team.exported(item) == "labeled ham ham 91.72 1" }

    corrected = team.everything()
    kill()
    start([])
    expect team.everything() == corrected

    for test in [8, 9] { team.set_answer(test, "spam") }
    expect team.everything() == at_first
  })
}

test "a removed labeler is rescored too, and their votes come back in the order that they were cast" {
  with_server(() => {
    team = Team(vote_limit: 1)
    expect team.ann.delete("{team.path}/labelers/bo").status() == 204
    team.set_answer(8, "ham")
    expect team.standings() == ["bo trusted 1/5", "cy trusted 1/5"]
    expect team.ann.get("{team.path}/labelers").json_at("labelers.0.active") == "false"
    expect team.bo.post("{team.path}/pages", "").status() == 404
    for item in 0..5 {
      expect team.exported(item) == "at_vote_limit null ham 74.23 1"
    }
  })
}

test "a page holds nothing while its labeler is below the floor, but is still theirs" {
  with_server(() => {
    team = Team()
    Team { path, bo, cy, .. } = team
    expect team.upload([10, 11, 12]).status() == 200
    of_cy = take_page(cy, path) else panic("there's work")
    expect of_cy.texts.sorted() == texts([10, 11, 12])

    team.set_answer(8, "ham")
    expect take_page(bo, path) is none

    team.set_answer(9, "ham")
    for refused in [cy.post("{path}/pages", ""), answer(cy, path, of_cy, _ => "spam")] {
      expect refused.status() == 403 and refused.text_at("error") == "below_floor"
    }

    of_bo = take_page(bo, path) else panic("there's work")
    expect of_bo.texts.sorted() == texts([10, 11, 12])

    team.set_answer(9, "spam")
    expect take_page(cy, path) == of_cy
    expect answer(cy, path, of_cy, _ => "spam").status() == 204
    expect answer(bo, path, of_bo, _ => "ham").status() == 204
  })
}

test "once its labeler is back, a page holds its items for the rest of its 15 minutes" {
  with_server(() => {
    team = Team()
    expect team.upload([10]).status() == 200
    expect take_page(team.cy, team.path) is not none
    for test in [8, 9] { team.set_answer(test, "ham") }
    wait(14m)
    team.set_answer(9, "spam")
    expect take_page(team.bo, team.path) is none
    wait(1m)
    expect take_page(team.bo, team.path)?.texts == texts([10])
  })
}

test "a change that's refused, or isn't needed, changes nothing" {
  with_server(() => {
    team = Team()
    at_first = team.everything()
    for body in [`{"answer":"ham"}`, `{"answer":"eggs"}`, `{}`, ""] {
      for item in [10, -1] {
        expect team.ann.put(team.answer_path(item), body).status() == 404
      }

      for other in [team.bo, team.cy] {
        expect other.put(team.answer_path(8), body).status() == 404
      }
    }

    for body in [`{"answer":"eggs"}`, `{}`, `{"answer":null}`, `{"answer":""}`, `{"answer":1}`] {
      refused = team.ann.put(team.answer_path(5), body)
      expect refused.status() == 400 and refused.text_at("field") == "answer"
    }

    team.set_answer(5, "spam")
    expect team.everything() == at_first
  })
}

// This runs many times, with a crash, a power loss or a disk fault at each write in turn.
test "whatever fails, a correction is saved whole or not at all, and can be sent again" {
  with_server(() => {
    team = Team()
    at_first = team.everything()
    reply = simulate(() => team.ann.put(team.answer_path(8), `{"answer":"ham"}`))
    saved = team.everything()

    team.set_answer(8, "ham")
    expect team.standings() == ["bo trusted 1/5", "cy trusted 1/5"]
    expect saved == team.everything() or (saved == at_first and reply.end is not :status(204))
  })
}
