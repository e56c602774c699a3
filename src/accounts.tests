import json
import server/scenarios { Reply, anonymous }
import ./clients { with_server }

with scenarios

fn try_to_join(name: Str) -> Reply {
  login = json.object().put("name", name).put("password", "a long password")
  anonymous().post("/join", login.finish())
}

test "an email address is refused as a name, since no manager could add it" {
  with_server(() => {
    refused = try_to_join("bo@example.com")
    expect refused.status() == 400 and refused.text_at("error") == "bad_name"
    login = `{"name":"bo@example.com","password":"a long password"}`
    expect anonymous().post("/login", login).status() == 401
  })
}
