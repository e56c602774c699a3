import server/scenarios
import ./clients { hire, with_server, work_once }
import ./spam { Team, as_bo, ids }

with scenarios

test "tests are listed with the most mistakes first, and with everyone's votes" {
  with_server(() => {
    team = Team.with_wrong_tests()
    listed = team.tests()
    expect ids(listed, "tests") == [8, 9, 5, 6, 7]
    for at, id in [8, 9, 5, 6, 7] {
      start = `{"id":` + "{id}" + `,"text":"text 0` + "{id}" + `","answer":"spam","votes":2,`
      rest = if id >= 8 {
        `"mistakes":1,"said":[{"category":"spam","times":1},{"category":"ham","times":1}]}`
      } else {
        `"mistakes":0,"said":[{"category":"spam","times":2}]}`
      }

      expect listed.json_at("tests.{at}") == start + rest
    }

    for labeler in [team.bo, team.cy] { expect labeler.get("{team.path}/tests").status() == 404 }
    expect team.manager.delete("{team.path}/labelers/cy").status() == 204
    expect team.tests().body == listed.body
  })
}

test "what was said of a test is listed commonest first" {
  with_server(() => {
    team = Team.before_work()
    expect team.tests().json_at("tests.0")
      == `{"id":5,"text":"text 05","answer":"spam","votes":0,"mistakes":0,"said":[]}`

    for labeler in [team.bo, hire(team.manager, team.path, "di")] {
      _ = work_once(labeler, team.path, as_bo)
    }

    _ = work_once(team.cy, team.path, _ => "spam")
    expect team.tests().int_at("tests.0.mistakes") == 2
    expect team.tests().json_at("tests.0.said")
      == `[{"category":"ham","times":2},{"category":"spam","times":1}]`
  })
}
