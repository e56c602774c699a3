import json
import random
import server/scenarios { Reply, anonymous, as_user }
import ./clients { new_project, sign_up, with_server }

with scenarios

fn try_to_join(name: Str) -> Reply {
  login = json.object().put("name", name).put("password", "a long password")
  anonymous().post("/join", login.finish())
}

test "an email address is refused as a name, since no manager could add it" {
  with_server(() => {
    refused = try_to_join("bo@example.com")
    expect refused.status() == 400 and refused.text_at("error") == "bad_name"
    login = `{"name":"bo@example.com","password":"a long password"}`
    expect anonymous().post("/login", login).status() == 401
  })
}

// These mean something in a path or an address, or change with their case.
const name_parts: List<Text> = [
  "bo", "Cy", "@", "@example.com", ".", "/", "\\", "%", "%2F", ";", "?", "#", "+", " ", "é", "İ",
]

test "any name is either refused, or can be added to a project and removed" (seed: Int) {
  var rng = random.new(seed)
  with_server(() => {
    ann = sign_up("ann")
    project = new_project(ann)
    for name in Set.of(List.filled_by(10, _ => odd_name(edit rng))) {
      joined = try_to_join(name)
      if joined.status() != 200 {
        expect joined.text_at("error") == "bad_name"
        continue
      }

      member = as_user(name).with_login(joined)
      place = "{project}/labelers/{name.percent_encode()}"
      expect ann.put(place, "").status() == 204
      expect member.get("/projects").int_at("labeling.size") == 1
      expect ann.delete(place).status() == 204
      expect member.get("/projects").int_at("labeling.size") == 0
    }
  })
}

fn odd_name(edit rng: random.Rng) -> Text {
  List.filled_by(1 + rng.below(3), _ => copy name_parts[rng.below(name_parts.size)]).join("")
}
