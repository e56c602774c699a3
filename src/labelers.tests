import server/scenarios
import ./clients { hire, sign_up, with_server }
import ./pets

test "a labeler finds the project until they're removed" with scenarios {
  with_server(() => {
    (ann, project) = pets.set_up()
    bo = hire(ann, project, "bo")
    expect ann.get("/projects").text_at("managing.0.name") == "ann's pets"
    expect bo.get("/projects").text_at("labeling.0.name") == "ann's pets"
    expect ann.get("{project}/labelers").json_at("labelers.0")
      == `{"name":"bo","active":true,"standing":"on_trial","tests":0,"mistakes":0,`
        + `"tests_left":0,"confusions":[]}`

    expect ann.delete("{project}/labelers/bo").status() == 204
    expect bo.get("/projects").int_at("labeling.size") == 0
    expect ann.get("{project}/labelers").json_at("labelers.0.active") == "false"
  })
}

test "a manager can't add themselves, or someone who hasn't signed up" with scenarios {
  with_server(() => {
    (ann, project) = pets.set_up()
    expect ann.put("{project}/labelers/ANN", "").text_at("error") == "is_manager"
    expect ann.put("{project}/labelers/nobody", "").status() == 404
    expect ann.delete("{project}/labelers/ann").status() == 404
  })
}

test "confusions are listed with the commonest first" {
  var card = Scorecard(3)
  for (truth, said) in [(0, 0), (0, 1), (2, 1), (2, 1)] { card.record(truth, said) }
  expect confusions(["cat", "dog", "fox"], card) == [
    Confusion { answer: "fox", said: "dog", times: 2 },
    Confusion { answer: "cat", said: "dog", times: 1 },
  ]
}

test "a project has at most 200 labelers, who can still be added again" with scenarios {
  with_server(() => {
    (ann, project) = pets.set_up()
    for i in 0..200 { _ = hire(ann, project, "labeler{i}") }
    _ = sign_up("bo")
    expect ann.put("{project}/labelers/bo", "").text_at("error") == "too_many_labelers"
    expect ann.put("{project}/labelers/labeler0", "").status() == 204
  })
}
