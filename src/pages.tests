import json
import tasks
import server/scenarios { wait }
import server/two_worlds
import ./clients { answer, guess_password, hire, take_page, with_server, work, work_once }
import ./pets { is_test, mistake, truth, upload }

with scenarios

fn real_texts(texts: [Text]) -> List<Text> { texts.filter(text => text.contains(" item ")) }

test "a page is only an id, the categories and the texts, and stays the same until it's answered" {
  with_server(() => {
    (ann, project) = pets.set_up(items: 30, tests: 10)
    bo = hire(ann, project, "bo")
    first = bo.post("{project}/pages", "")
    expect first.body
      == json.object()
        .put("id", first.text_at("id"))
        .put("categories", ["cat", "dog", "fox"])
        .put("texts", take_page(bo, project)?.texts else [])
        .finish()
    expect first.int_at("texts.size") == 10

    wait(1h)
    expect ann.delete("{project}/labelers/bo").status() == 204
    expect bo.post("{project}/pages", "").status() == 404
    expect ann.put("{project}/labelers/bo", "").status() == 204
    expect bo.post("{project}/pages", "").body == first.body
    expect ann.post("{project}/pages", "").status() == 404
  })
}

test "asking for a page again stores nothing, even under a new idempotency key" {
  with_server(() => {
    (ann, project) = pets.set_up(items: 30, tests: 10)
    bo = hire(ann, project, "bo")
    page = take_page(bo, project)
    rows = scenarios.stored_rows().size
    for i in 0..3 {
      expect take_page(bo.with_header("idempotency-key", "key {i}"), project) == page
    }

    expect scenarios.stored_rows().size == rows
  })
}

test "no work is given out until there are enough tests for a trial, and never tests alone" {
  with_server(() => {
    (ann, project) = pets.set_up()
    bo = hire(ann, project, "bo")
    upload(ann, project, items: 0, tests: 9)
    expect bo.post("{project}/pages", "").text_at("error") == "not_ready"
    upload(ann, project, items: 0, tests: 10)
    expect take_page(bo, project) is none
    upload(ann, project, items: 1, tests: 0)
    expect take_page(bo, project)?.texts.size == 2
  })
}

test "a page of one text is a real item, and one of two during the trial has one of each" {
  with_server(() => {
    (ann, project) = pets.set_up(terms: `{"trial_tests":1}`)
    bo = hire(ann, project, "bo")
    upload(ann, project, items: 1, tests: 1)
    expect work(bo, project, truth).sorted() == ["cat 0 item of ann", "cat 0 test of ann"]
    upload(ann, project, items: 2, tests: 1)
    expect work(bo, project, truth) == ["dog 1 item of ann"]
  })
}

test "an item is held for 15 minutes, or until its holder is removed" {
  with_server(() => {
    (ann, project) = pets.set_up(items: 3, tests: 10)
    (bo, cy, di) = (hire(ann, project, "bo"), hire(ann, project, "cy"), hire(ann, project, "di"))
    expect take_page(bo, project) is not none
    wait(14m)
    expect take_page(cy, project) is none
    wait(1m)
    expect take_page(cy, project) is not none
    expect take_page(di, project) is none
    expect ann.delete("{project}/labelers/cy").status() == 204
    expect take_page(di, project) is not none
  })
}

test "labelers who ask at the same time get different real items" {
  with_server(() => {
    (ann, project) = pets.set_up(items: 12, tests: 10)
    team = ["bo", "cy", "di"].map(name => hire(ann, project, name))
    pages = simulate(only: [], () => tasks.map_index(3, i => take_page(team[i], project)))
    given = pages.flat_map(page => real_texts(page?.texts else []))
    expect given.size == 12 and Set.of(given).size == 12
  })
}

// Di is dropped partway through, while the others work and Ann uploads more.
test "when everyone works at once, each item still ends with just the votes that it may have" {
  set_time_limit(120s)
  with_server(() => {
    (ann, project) = pets.set_up(
      items: 12,
      tests: 4,
      terms: `{"min_confidence":99,"vote_limit":2,"trial_tests":2}`,
    )
    team = ["bo", "cy", "di", "ed"].map(name => hire(ann, project, name))
    var seen = simulate(only: [], () => tasks.map_index(5, i => match i {
      2 => work_once(team[i], project, mistake)
      4 => {
        upload(ann, project, items: 20, tests: 4)
        List<Text>()
      }
      else => work(team[i], project, truth)
    }))

    // Someone may have stopped while an item was held, or before it was uploaded.
    honest = [0, 1, 3]
    for i in honest { seen[i] += work(team[i], project, truth) }

    standings = ann.get("{project}/labelers")
    for i in 0..4 {
      expect Set.of(seen[i]).size == seen[i].size
      expect standings.int_at("labelers.{i}.tests") == seen[i].count(text => is_test(text))
    }

    given = honest.flat_map(i => real_texts(seen[i]))
    expect given.size == 40 and given.all(text => given.count(other => other == text) == 2)
    export = ann.get("{project}/export").body
    expect export.count(`"votes":2}`) == 20
  })
}

test "a labeler sees each text once, and is scored on the tests among them" {
  with_server(() => {
    (ann, project) =
      pets.set_up(items: 40, tests: 12, terms: `{"min_confidence":99,"accuracy_floor":50}`)
    seen = work(hire(ann, project, "bo"), project, text => truth(text).replace("fox", "dog"))
    expect seen.size == 52 and Set.of(seen).size == 52

    bo = ann.get("{project}/labelers")
    expect bo.text_at("labelers.0.standing") == "trusted"
    expect bo.int_at("labelers.0.tests") == 12 and bo.int_at("labelers.0.mistakes") == 4
    expect bo.json_at("labelers.0.confusions") == `[{"answer":"fox","said":"dog","times":4}]`
  })
}

test "a labeler below the floor gets no more work, even if they're added again" {
  with_server(() => {
    (ann, project) = pets.set_up(items: 30, tests: 10)
    bo = hire(ann, project, "bo")
    _ = work_once(bo, project, mistake)
    expect bo.post("{project}/pages", "").text_at("error") == "below_floor"
    expect ann.delete("{project}/labelers/bo").status() == 204
    expect ann.put("{project}/labelers/bo", "").status() == 204
    expect bo.post("{project}/pages", "").text_at("error") == "below_floor"
    expect ann.get("{project}/labelers").text_at("labelers.0.standing") == "below_floor"
  })
}

type Stream = List<List<Text>>

// Returns the pages that each labeler is sent, when they do all of the work. They call everything a
// cat, which convinces nobody, so every item stays on offer to them all. Each is removed once
// they've finished, so that all of it is the next one's share.
fn streams(labelers: Size, items: Size, tests: Size, trial_tests: Size) -> List<Stream> {
  terms = json.object().put("min_confidence", 99).put("vote_limit", 15).put("accuracy_floor", 0)
  (ann, project) = pets.set_up(items, tests, terms.put("trial_tests", trial_tests).finish())
  List.filled_by(labelers, i => {
    labeler = hire(ann, project, "labeler{i}")
    var pages = List<List<Text>>()
    loop {
      texts = work_once(labeler, project, _ => "cat")
      if texts.is_empty() { break }
      pages.push(texts)
    }

    expect ann.delete("{project}/labelers/labeler{i}").status() == 204
    pages
  })
}

fn count_tests(page: [Text]) -> Int { page.count(text => is_test(text)) }

// The tests are uploaded last, so a page that followed the items' numbers or their kinds would show
// here. Each range is five standard deviations either way.
test "in what labelers are sent, tests are in every position alike, and don't stick together" {
  set_time_limit(120s)
  with_server(() => {
    pages = streams(labelers: 12, items: 500, tests: 200, trial_tests: 50).flat_map(it => it)
    on_trial = pages.filter(page => count_tests(page) == 5)
    trusted = pages.filter(page => count_tests(page) == 1)
    expect on_trial.size == 120 and trusted.size == 600 and pages.all(page => page.size == 10)
    for position in 0..10 {
      expect 33 <= on_trial.count(page => is_test(page[position])) <= 87
      expect 24 <= trusted.count(page => is_test(page[position])) <= 96
    }

    // By chance, 4 of a page's 9 pairs of neighbors are of the same kind.
    var alike = 0
    for page in on_trial {
      for position in 1..10 {
        if is_test(page[position - 1]) == is_test(page[position]) { alike += 1 }
      }
    }

    expect 398 <= alike <= 562
  })
}

test "a trusted labeler is tested as often at the end of the work as in the middle" {
  set_time_limit(120s)
  with_server(() => {
    var by_third = [0; 3]
    for stream in streams(labelers: 8, items: 700, tests: 40, trial_tests: 10) {
      tests = stream.map(page => count_tests(page))
      expect tests[..2] == [5, 5] and tests[2..12].all(count => count == 1)

      // The other 20 are spread over some 60 pages. At most one is left when the work runs out.
      rest = tests[12..]
      expect rest.all(count => count <= 1) and rest.sum() >= 19
      for at, count in rest { by_third[3 * at / rest.size] += count }
    }

    // Five standard deviations either way.
    expect by_third.all(count => 26 <= count <= 82)
  })
}

test "a labeler who stays above the floor can't tell whether they got a test right" {
  two_worlds.run(with_server, worlds => {
    (ann, project) = pets.set_up(terms: `{"trial_tests":1,"accuracy_floor":0}`)
    bo = hire(ann, project, "bo")
    start = `{"items":[{"text":"purrs"},{"text":"yaps","answer":`
    _ = worlds.secretly_either(
      owner: ann,
      outsiders: [bo],
      () => ann.post("{project}/items", start + `"dog"}]}`),
      () => ann.post("{project}/items", start + `"fox"}]}`),
    )
    expect work(bo, project, _ => "dog").size == 2

    // Nor does a later page tell him.
    _ = ann.post("{project}/items", `{"items":[{"text":"digs"}]}`)
    expect work(bo, project, _ => "fox") == ["digs"]
    guess_password(bo)
  })
}

// An upload in which the texts at `tests` have an answer.
fn six_texts(tests: [Int]) -> Text {
  items = List.filled_by(6, i => {
    item = json.object().put("text", "text {i}")
    if tests.has(i) { item.put("answer", "dog").finish() } else { item.finish() }
  })

  `{"items":[` + items.join(",") + "]}"
}

// In a larger project, the two worlds would deal different texts. Here one page holds them all.
test "labelers are sent the same bytes, whichever of the texts are the tests" {
  set_time_limit(120s)
  others = each([3, 4, 5], [0, 2, 4])
  two_worlds.run(with_server, worlds => {
    (ann, project) = pets.set_up(terms: `{"trial_tests":3,"accuracy_floor":0,"min_confidence":99}`)
    (bo, cy) = (hire(ann, project, "bo"), hire(ann, project, "cy"))
    _ = worlds.secretly_either(
      owner: ann,
      outsiders: [bo, cy],
      () => ann.post("{project}/items", six_texts([0, 1, 2])),
      () => ann.post("{project}/items", six_texts(others)),
    )

    // A refusal could give a test away too, so Bo tries a bad label on each text in turn.
    page = take_page(bo, project) else panic("there's work")
    for spoiled in page.texts {
      expect answer(bo, project, page, text => if text == spoiled { "cow" } else { "cat" }).status()
        == 400
    }

    expect work(bo, project, text => if text < "text 3" { "dog" } else { "cat" }).size == 6
    expect take_page(cy, project)?.texts.size == 6
    for labeler in [bo, cy] { guess_password(labeler) }
  })
}
