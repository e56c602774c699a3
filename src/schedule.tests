// Tests of how many tests each labeler meets, and when, over the whole of a project.
import json { Json }
import server/scenarios { TestClient }
import ./clients { hire, is_test, mistake, sign_up, truth, with_server, work_once }

with scenarios

data Sent is Json { text: Text, answer: Text? }

// Half are cats and half are dogs. Their texts are like those of `clients.upload`.
fn pets(from: Int, items: Size, tests: Size) -> List<Sent> {
  List.filled_by(items + tests, i => {
    animal = if i % 2 == 0 { "cat" } else { "dog" }
    if i < items {
      Sent { text: "{animal} {from + i} item of ann", answer: none }
    } else {
      Sent { text: "{animal} {from + i} test of ann", answer: animal }
    }
  })
}

data Team { manager: TestClient, project: Text, labelers: List<TestClient> }

fn Team.new(size: Size, terms: Str = `{}`) -> Team {
  manager = sign_up("ann")
  new = `{"name":"Pets","categories":["cat","dog"],"terms":` + terms + "}"
  project = "/projects/{manager.post("/projects", new).text_at("id")}"
  Team {
    manager,
    project,
    labelers: List.filled_by(size, i => hire(manager, project, "labeler{i}")),
  }
}

fn Team.upload(self, items: Size, tests: Size, from: Int = 0) {
  body = json.object().put("items", pets(from, items, tests)).finish()
  expect @manager.post("{@project}/items", body).status() == 200
}

// They take a page in turn until there's no work. `is_wrong` is given a labeler's position and how
// many pages they've answered. Returns the number of tests on each page of each labeler.
fn Team.take_turns(self, is_wrong: fn(Int, Int) -> Bool) -> List<List<Int>> {
  var met = List.filled(@labelers.size, List<Int>()), was_work = true
  while was_work {
    was_work = false
    for who, labeler in @labelers {
      errs = is_wrong(who, met[who].size)
      if errs and labeler.post("{@project}/pages", "").status() == 403 { continue }
      texts = work_once(labeler, @project, text => if errs { mistake(text) } else { truth(text) })
      if texts.is_empty() { continue }
      met[who].push(texts.count(text => is_test(text)))
      was_work = true
    }
  }

  met
}

fn later_half(pages: [Int]) -> [Int] { pages.last_items(pages.size / 2) }

test "each of a team of ten is tested to the end" {
  set_time_limit(120s)
  with_server(() => {
    team = Team(10)
    team.upload(items: 5_000, tests: 40)
    for tests in team.take_turns((_, _) => false) {
      expect tests.sum() >= 30 and later_half(tests).sum() >= 5
    }
  })
}

data Row { text: Text, label: Text? }
data Export is Json { labeled: List<Row> }

test "one of ten who turns bad after their 12th page is dropped, and leaves no wrong label" {
  set_time_limit(120s)
  with_server(() => {
    team = Team(10)
    team.upload(items: 5_000, tests: 40)
    _ = team.take_turns((who, pages) => who == 0 and pages >= 12)

    standings = team.manager.get("{team.project}/labelers")
    at = List.filled_by(10, i => standings.text_at("labelers.{i}.name")).find("labeler0")
      else panic("they're listed")
    expect standings.text_at("labelers.{at}.standing") == "below_floor"
    expect standings.int_at("labelers.{at}.mistakes") == 9
    expect standings.int_at("labelers.{at}.tests") == 29

    export = json.try_decode<Export>(team.manager.get("{team.project}/export").body)
      else panic("that isn't an export")
    expect export.labeled.size == 5_000
    expect export.labeled.count(row => row.label != truth(row.text)) == 0
  })
}

test "labelers who never ask for a page don't hurry the tests of one who does" {
  set_time_limit(120s)
  with_server(() => {
    var team = Team(10)
    team.upload(items: 5_000, tests: 40)
    team.labelers.truncate(1)
    expect later_half(team.take_turns((_, _) => false)[0]).sum() >= 2
  })
}
