import json
import tasks
import server/scenarios { wait }
import ./clients { hire, new_project, sign_up, take_page, upload, with_server }

with scenarios

fn real_texts(texts: [Text]) -> List<Text> { texts.filter(text => text.contains(" item ")) }

test "a page is only an id, the categories and the texts, and stays the same until it's answered" {
  with_server(() => {
    ann = sign_up("ann")
    project = new_project(ann)
    upload(ann, project, items: 30, tests: 10)
    bo = hire(ann, project, "bo")
    first = bo.post("{project}/pages", "")
    expect first.body
      == json.object()
        .put("id", first.text_at("id"))
        .put("categories", ["cat", "dog", "fox"])
        .put("texts", take_page(bo, project)?.texts else [])
        .finish()
    expect first.int_at("texts.size") == 10

    wait(1h)
    expect ann.delete("{project}/labelers/bo").status() == 204
    expect bo.post("{project}/pages", "").status() == 404
    expect ann.put("{project}/labelers/bo", "").status() == 204
    expect bo.post("{project}/pages", "").body == first.body
    expect ann.post("{project}/pages", "").status() == 404
  })
}

test "no work is given out until there are enough tests for a trial, and never tests alone" {
  with_server(() => {
    ann = sign_up("ann")
    project = new_project(ann)
    bo = hire(ann, project, "bo")
    upload(ann, project, items: 0, tests: 9)
    expect bo.post("{project}/pages", "").text_at("error") == "not_ready"
    upload(ann, project, items: 0, tests: 10)
    expect take_page(bo, project) is none
    upload(ann, project, items: 1, tests: 0)
    expect take_page(bo, project)?.texts.size == 2
  })
}

test "an item is held for 15 minutes, or until its holder is removed" {
  with_server(() => {
    ann = sign_up("ann")
    project = new_project(ann)
    upload(ann, project, items: 3, tests: 10)
    (bo, cy, di) = (hire(ann, project, "bo"), hire(ann, project, "cy"), hire(ann, project, "di"))
    expect take_page(bo, project) is not none
    wait(14m)
    expect take_page(cy, project) is none
    wait(1m)
    expect take_page(cy, project) is not none
    expect take_page(di, project) is none
    expect ann.delete("{project}/labelers/cy").status() == 204
    expect take_page(di, project) is not none
  })
}

test "labelers who ask at the same time get different real items" {
  with_server(() => {
    ann = sign_up("ann")
    project = new_project(ann)
    upload(ann, project, items: 12, tests: 10)
    team = ["bo", "cy", "di"].map(name => hire(ann, project, name))
    pages = simulate(only: [], () => tasks.map_index(3, i => take_page(team[i], project)))
    given = pages.flat_map(page => real_texts(page?.texts else []))
    expect given.size == 12 and Set.of(given).size == 12
  })
}
