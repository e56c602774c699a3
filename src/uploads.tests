import server/scenarios
import ./clients { Sent, hire, send_items, sign_up, with_server }
import ./pets { new_project }
import ./spam { Team }

with scenarios

test "a text that's sent again is the same item" {
  with_server(() => {
    ann = sign_up("ann")
    items = "{new_project(ann)}/items"
    first = `{"items":[{"text":"purrs"},{"text":"barks","answer":"dog"},{"text":"purrs"}]}`
    expect ann.post(items, first).json_at("ids") == "[0,1,0]"
    second = `{"items":[{"text":"digs"},{"text":"barks","answer":"dog"}]}`
    expect ann.post(items, second).json_at("ids") == "[2,1]"

    // Another project has items of its own.
    expect ann.post("{new_project(ann)}/items", second).json_at("ids") == "[0,1]"
  })
}

test "one bad item refuses the whole upload, and is named" {
  with_server(() => {
    ann = sign_up("ann")
    items = "{new_project(ann)}/items"
    _ = ann.post(items, `{"items":[{"text":"purrs"},{"text":"barks","answer":"dog"}]}`)
    for (bad, status, field) in [
      (`{"text":"purrs","answer":"cat"}`, 409, "items[1].text"),
      (`{"text":"barks","answer":"fox"}`, 409, "items[1].text"),
      (`{"text":"barks"}`, 409, "items[1].text"),
      (`{"text":"moos","answer":"cow"}`, 400, "items[1].answer"),
      (`{"text":" "}`, 400, "items[1].text"),
    ] {
      refused = ann.post(items, `{"items":[{"text":"hisses"},` + bad + "]}")
      expect refused.status() == status and refused.text_at("field") == field
    }

    expect ann.post(items, `{"items":[{"text":"digs"}]}`).json_at("ids") == "[2]"
  })
}

// This runs many times, with a crash, a power loss or a disk fault at each write in turn.
test "whatever fails, an upload is saved whole or not at all, and can be sent again" {
  with_server(() => {
    (ann, project) = pets.set_up()
    body = `{"items":[{"text":"purrs"},{"text":"barks","answer":"dog"},{"text":"digs"}]}`
    reply = simulate(() => ann.post("{project}/items", body))

    whole = `{"tests":1,"labeled":0,"needs_votes":2,"at_vote_limit":0,"settled":0,"withdrawn":0}`
    nothing = `{"tests":0,"labeled":0,"needs_votes":0,"at_vote_limit":0,"settled":0,"withdrawn":0}`
    saved = ann.get(project).json_at("items")
    expect saved == whole or (saved == nothing and reply.end is not :status(200))
    expect ann.post("{project}/items", body).json_at("ids") == "[0,1,2]"
    expect ann.get(project).json_at("items") == whole
  })
}

test "a labeler can't upload, and so can't probe for a test item" {
  with_server(() => {
    (ann, project) = pets.set_up()
    bo = hire(ann, project, "bo")
    expect bo.post("{project}/items", `{"items":[{"text":"purrs"}]}`).status() == 404
  })
}

test "an upload has 1 to 10,000 texts of up to 2,000 bytes, which are compared byte for byte" {
  with_server(() => {
    Team { path, manager, .. } = Team.with_cheat()
    longest = "é".repeat(1_000)
    bad_uploads: List<(List<Sent>, Str)> = [
      ([], "items"),
      (List.filled_by(10_001, i => Sent { text: "{i}" }), "items"),
      ([Sent { text: "{longest}x" }], "items[0].text"),
    ]
    for (items, field) in bad_uploads {
      refused = send_items(manager, path, items)
      expect refused.status() == 400 and refused.text_at("field") == field
    }

    items = [longest, "Hello", "hello", "hello ", "Hello"].map(text => Sent { text })
    expect send_items(manager, path, items).json_at("ids") == "[10,11,12,13,11]"
  })
}
