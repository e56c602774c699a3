import server/scenarios { wait }
import ./clients { answer, hire, take_page, with_server, work, work_once }
import ./pets { mistake, truth, upload }
import ./spam { Team, texts }

with scenarios

test "the export has labels with their confidence, and the unresolved items apart" {
  with_server(() => {
    (ann, project) = pets.set_up(terms: `{"min_confidence":60,"trial_tests":1}`)
    expect ann.get("{project}/export").body == `{"labeled":[],"unresolved":[]}`

    upload(ann, project, items: 1, tests: 1)
    _ = work(hire(ann, project, "bo"), project, truth)
    _ = ann.post("{project}/items", `{"items":[{"text":"a \"new\" one"}]}`)

    // After one cat, Bo says cat of 29/45 of cats, and of 10/45 of dogs and of foxes.
    reply = ann.get("{project}/export")
    expect reply.json_at("unresolved.0")
      == `{"id":0,"text":"cat 0 item of ann","status":"needs_votes","label":null,`
        + `"best_guess":"cat","confidence":59.18,"votes":1}`
    expect reply.json_at("unresolved.1")
      == `{"id":2,"text":"a \"new\" one","status":"needs_votes","label":null,`
        + `"best_guess":null,"confidence":null,"votes":0}`

    // Two such votes give 29² / (29² + 10² + 10²).
    _ = work(hire(ann, project, "cy"), project, _ => "cat")
    expect ann.get("{project}/export").json_at("labeled")
      == `[{"id":0,"text":"cat 0 item of ann","status":"labeled","label":"cat",`
        + `"best_guess":"cat","confidence":80.79,"votes":2}]`
  })
}

test "when a labeler falls below the floor, their labels are taken back and decided again" {
  with_server(() => {
    (ann, project) = pets.set_up(
      items: 30,
      tests: 30,
      terms: `{"min_confidence":70,"vote_limit":1,"accuracy_floor":100}`,
    )

    // Bo passes his trial while he gets every real item wrong.
    bo = hire(ann, project, "bo")
    for _ in 0..2 {
      _ = work_once(bo, project, text => if text.contains("test") {
        truth(text)
      } else {
        mistake(text)
      })
    }

    expect ann.get(project).int_at("items.labeled") == 10
    _ = work_once(bo, project, mistake)
    expect ann.get(project).json_at("items")
      == `{"tests":30,"labeled":0,"needs_votes":30,"at_vote_limit":0,"settled":0,"withdrawn":0}`

    _ = work(hire(ann, project, "cy"), project, truth)
    reply = ann.get("{project}/export")
    for i in 0..30 {
      expect reply.text_at("labeled.{i}.label") == truth(reply.text_at("labeled.{i}.text"))
    }
  })
}

test "only the items that are in doubt get more opinions, up to the limit" {
  with_server(() => {
    (ann, project) =
      pets.set_up(items: 30, tests: 10, terms: `{"min_confidence":97,"vote_limit":3}`)
    _ = work(hire(ann, project, "bo"), project, truth)
    _ = work(hire(ann, project, "cy"), project, text => {
      if text.starts_with("dog 1 item") { "fox" } else { truth(text) }
    })

    seen = work(hire(ann, project, "di"), project, truth)
    expect seen.filter(text => text.contains("item")) == ["dog 1 item of ann"]
    expect take_page(hire(ann, project, "ed"), project) is none
    expect ann.get(project).json_at("items")
      == `{"tests":10,"labeled":29,"needs_votes":0,"at_vote_limit":1,"settled":0,"withdrawn":0}`
  })
}

test "a late vote past the limit is a spare, and a removed labeler's votes still count" {
  with_server(() => {
    (ann, project) = pets.set_up(items: 1, tests: 1, terms: `{"vote_limit":1,"trial_tests":1}`)
    (bo, cy) = (hire(ann, project, "bo"), hire(ann, project, "cy"))
    late = take_page(bo, project) else panic("there's work")
    wait(1h)
    _ = work(cy, project, truth)
    before = ann.get("{project}/export").body
    expect answer(bo, project, late, text => if text.contains("test") { "cat" } else { "fox" })
        .status()
      == 204
    expect ann.delete("{project}/labelers/cy").status() == 204
    expect ann.get("{project}/export").body == before and before.contains(`"votes":1`)
  })
}

test "a tie's best guess is the earlier category" {
  with_server(() => {
    (ann, project) = pets.set_up(terms: `{"min_confidence":99,"vote_limit":4,"trial_tests":3}`)
    team = ["bo", "cy", "di", "ed"].map(name => hire(ann, project, name))

    // There are three real items, so that each labeler's page has room for all three tests.
    upload(ann, project, items: 3, tests: 3)
    for turn, labeler in team {
      vote = if turn % 2 == 0 { "cat" } else { "dog" }
      seen = work(labeler, project, text => if text.contains("test") { truth(text) } else { vote })
      expect seen.size == 6
    }

    reply = ann.get("{project}/export")
    for i in 0..3 {
      expect reply.text_at("unresolved.{i}.status") == "at_vote_limit"
      expect reply.text_at("unresolved.{i}.best_guess") == "cat"
    }
  })
}

// Bo's `tests_left`, then Cy's, and the project's `out_of_tests`.
fn tests_left(team: Team) -> (Int, Int, Int) {
  listed = team.manager.get("{team.path}/labelers")
  (
    listed.int_at("labelers.0.tests_left"),
    listed.int_at("labelers.1.tests_left"),
    team.manager.get(team.path).int_at("out_of_tests"),
  )
}

test "the reports say how many tests each labeler has left, and how many at work have none" {
  with_server(() => {
    team = Team.with_cheat()
    expect tests_left(team) == (0, 5, 1)
    expect team.upload([10], "spam").status() == 200
    expect tests_left(team) == (1, 6, 0)
    team.delete_answer(10)
    expect tests_left(team) == (0, 5, 1)
    team.delete_answer(5)
    expect tests_left(team) == (0, 4, 1)
    team.disqualify("bo")
    expect tests_left(team) == (0, 4, 0)
    team.reinstate("bo")
    expect tests_left(team) == (0, 4, 1)
    expect team.manager.delete("{team.path}/labelers/bo").status() == 204
    expect tests_left(team) == (0, 4, 0)
  })
}

test "the tests on a page are still left until its answers are accepted" {
  with_server(() => {
    team = Team.with_cheat()
    expect team.upload([10, 11]).status() == 200
    page = take_page(team.cy, team.path) else panic("there's work")
    dealt = page.texts.sorted()
    expect dealt.size == 4 and dealt[2..] == texts([10, 11])
    expect dealt[..2].all(text => texts([5, 6, 7, 8, 9]).has(text))
    expect tests_left(team) == (0, 5, 1)

    refused = answer(team.cy, team.path, page, _ => "Spam")
    expect refused.status() == 400 and refused.text_at("field") == "labels[0]"
    expect answer(team.cy, team.path, page, _ => "spam").status() == 204
    expect team.standings()[1] == "cy on_trial 0/2" and tests_left(team) == (0, 3, 1)
  })
}

test "with every test withdrawn, only those at work are out of tests, and votes say nothing" {
  with_server(() => {
    team = Team.with_cheat()
    for test in 5..10 { team.delete_answer(test) }
    expect tests_left(team) == (0, 0, 1)
    expect team.standings()[0] == "bo on_trial 0/0"
    for item in 0..5 {
      expect team.exported(item) == "needs_votes null spam 50.00 1"
    }
  })
}
