import server/scenarios { kill, start }
import ./clients { take_page, with_server }
import ./spam { Team }

with scenarios

test "a correction rescores everyone at once, and undoing it puts everything back" {
  with_server(() => {
    team = Team()
    at_first = team.everything()
    expect team.standings() == ["bo below_floor 2/5", "cy trusted 0/5"]
    for item in 0..5 { expect team.exported(item) == "labeled spam spam 86.76 1" }

    team.set_answer(8, "ham")
    expect team.standings() == ["bo trusted 1/5", "cy trusted 1/5"]
    for item in 0..5 { expect team.exported(item) == "needs_votes null ham 59.02 2" }
    expect take_page(team.bo, team.path) is none

    team.set_answer(9, "ham")
    expect team.standings() == ["bo trusted 0/5", "cy below_floor 2/5"]
    expect team.ann.get("{team.path}/labelers").json_at("labelers.1.confusions")
      == `[{"answer":"ham","said":"spam","times":2}]`
    for item in 0..5 { expect team.exported(item) == "labeled ham ham 91.72 1" }

    corrected = team.everything()
    kill()
    start([])
    expect team.everything() == corrected

    for test in [8, 9] { team.set_answer(test, "spam") }
    expect team.everything() == at_first
  })
}

test "a removed labeler is rescored too, and their votes come back in the order that they were cast" {
  with_server(() => {
    team = Team(vote_limit: 1)
    expect team.ann.delete("{team.path}/labelers/bo").status() == 204
    team.set_answer(8, "ham")
    expect team.standings() == ["bo trusted 1/5", "cy trusted 1/5"]
    expect team.ann.get("{team.path}/labelers").json_at("labelers.0.active") == "false"
    expect team.bo.post("{team.path}/pages", "").status() == 404
    for item in 0..5 {
      expect team.exported(item) == "at_vote_limit null ham 74.23 1"
    }
  })
}

test "a change that's refused, or isn't needed, changes nothing" {
  with_server(() => {
    team = Team()
    at_first = team.everything()
    for body in [`{"answer":"ham"}`, `{"answer":"eggs"}`, `{}`, ""] {
      for item in [10, -1] {
        expect team.ann.put(team.answer_path(item), body).status() == 404
      }

      for other in [team.bo, team.cy] {
        expect other.put(team.answer_path(8), body).status() == 404
      }
    }

    for body in [`{"answer":"eggs"}`, `{}`, `{"answer":null}`, `{"answer":""}`, `{"answer":1}`] {
      refused = team.ann.put(team.answer_path(5), body)
      expect refused.status() == 400 and refused.text_at("field") == "answer"
    }

    team.set_answer(5, "spam")
    expect team.everything() == at_first
  })
}

// This runs many times, with a crash, a power loss or a disk fault at each write in turn.
test "whatever fails, a correction is saved whole or not at all, and can be sent again" {
  with_server(() => {
    team = Team()
    at_first = team.everything()
    reply = simulate(() => team.ann.put(team.answer_path(8), `{"answer":"ham"}`))
    saved = team.everything()

    team.set_answer(8, "ham")
    expect team.standings() == ["bo trusted 1/5", "cy trusted 1/5"]
    expect saved == team.everything() or (saved == at_first and reply.end is not :status(204))
  })
}
