import server/scenarios
import ./clients { sign_up, with_server }
import ./pets { new_project }

with scenarios

test "a project gets the default for each term that's left out" {
  with_server(() => {
    body = `{"name":"Pets","categories":["cat","dog"],"terms":{"vote_limit":3}}`
    created = sign_up("ann").post("/projects", body)
    expect created.status() == 201
    expect created.json_at("terms")
      == `{"min_confidence":95,"vote_limit":3,"accuracy_floor":70,"trial_tests":10}`
  })
}

test "a project that couldn't work is refused" {
  with_server(() => {
    ann = sign_up("ann")
    for body in [
      `{"name":"Pets","categories":["cat"]}`,
      `{"name":"Pets","categories":["cat","dog","cat"]}`,
      `{"name":"Pets","categories":["cat",""]}`,
      `{"name":"Pets","categories":["cat","dog"],"terms":{"min_confidence":50}}`,
      `{"name":"Pets","categories":["cat","dog"],"terms":{"vote_limit":0}}`,
      `{"name":"Pets","categories":["cat","dog"],"terms":{"accuracy_floor":101}}`,
      `{"name":"Pets","categories":["cat","dog"],"terms":{"trial_tests":0}}`,
    ] {
      expect ann.post("/projects", body).status() == 400
    }
  })
}

test "a manager has at most 100 projects" {
  with_server(() => {
    ann = sign_up("ann")
    for _ in 0..100 { _ = new_project(ann) }
    refused = ann.post("/projects", `{"name":"Pets","categories":["cat","dog"]}`)
    expect refused.text_at("error") == "too_many_projects"
    _ = new_project(sign_up("bo"))
  })
}
