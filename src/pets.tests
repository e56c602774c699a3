// Projects of any size, with texts such as "dog 4 item of ann". Each text begins with its true
// category and says whether it's a test, so that a simulated labeler can be as right or as wrong as
// a scene needs.
import server/scenarios { TestClient }
import ./clients { Sent, create_project, send_items, sign_up }

pub const animals: List<Text> = ["cat", "dog", "fox"]

// Signs Ann up, and returns her with the path of a project that has no labelers yet.
pub fn set_up(
  items: Size = 0,
  tests: Size = 0,
  terms: Str = `{}`,
  categories: [Text] = animals,
) -> (TestClient, Text) {
  ann = sign_up("ann")
  project = new_project(ann, terms, categories)
  if items + tests > 0 { upload(ann, project, items, tests, categories: categories) }
  (ann, project)
}

pub fn new_project(manager: TestClient, terms: Str = `{}`, categories: [Text] = animals) -> Text {
  create_project(manager, "{manager.name}'s pets", categories, terms)
}

// Sends the real items and then the tests. Each kind is numbered starting at `from`, and goes
// through the categories in turn.
pub fn upload(
  manager: TestClient,
  project: Str,
  items: Size,
  tests: Size,
  from: Int = 0,
  categories: [Text] = animals,
) {
  real = List.filled_by(items, i => Sent {
    text: "{categories[i % categories.size]} {from + i} item of {manager.name}",
  })

  known = List.filled_by(tests, i => Sent {
    text: "{categories[i % categories.size]} {from + i} test of {manager.name}",
    answer: categories[i % categories.size],
  })

  expect send_items(manager, project, real + known).status() == 200
}

pub fn truth(text: Str) -> Text { text.cut(' ').0 }

pub fn is_test(text: Str) -> Bool { text.contains(" test ") }

pub fn mistake(text: Str) -> Text {
  if truth(text) == "cat" { "dog" } else { "cat" }
}
