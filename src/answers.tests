import tasks
import server/scenarios
import ./clients { answer, hire, take_page, with_server }
import ./pets { truth }

with scenarios

test "a page is answered whole, once, and by its own labeler" {
  with_server(() => {
    (ann, project) = pets.set_up(items: 30, tests: 10)
    (bo, cy) = (hire(ann, project, "bo"), hire(ann, project, "cy"))
    page = take_page(bo, project) else panic("there's work")
    expect answer(cy, project, page, truth).status() == 409
    expect bo.post("{project}/pages/{page.id}/labels", `{"labels":["cat"]}`).status() == 400
    bad_last = answer(bo, project, page, text => if text == page.texts[9] { "cow" } else { "cat" })
    expect bad_last.text_at("field") == "labels[9]"

    statuses =
      simulate(only: [], () => tasks.map_index(2, _ => answer(bo, project, page, truth).status()))
    expect statuses.sorted() == [204, 409]
    expect ann.get("{project}/labelers").int_at("labelers.0.tests") == 5
  })
}

test "under one idempotency key, a retried answer is accepted again, and the next page is new" {
  with_server(() => {
    (ann, project) = pets.set_up(items: 30, tests: 10)
    bo = hire(ann, project, "bo").with_header("idempotency-key", "one key")
    page = take_page(bo, project) else panic("there's work")
    for _ in 0..2 { expect answer(bo, project, page, truth).status() == 204 }
    expect ann.get("{project}/labelers").int_at("labelers.0.tests") == 5
    expect take_page(bo, project) is some(next) and next.texts.all(text => not page.texts.has(text))
  })
}

// This runs many times, with a crash, a power loss or a disk fault at each write in turn.
test "whatever fails, an accepted page is kept, and a retry doesn't count it twice" {
  with_server(() => {
    (ann, project) = pets.set_up(items: 10, tests: 10)
    team = ["bo", "cy"].map(name => hire(ann, project, name))
    pages = team.map(labeler => take_page(labeler, project) else panic("there's work"))
    replies = simulate(() => tasks.map_index(2, i => answer(team[i], project, pages[i], truth)))

    for i, reply in replies {
      retry = answer(team[i], project, pages[i], truth).status()
      expect retry == 409 or (retry == 204 and reply.end is not :status(204))
      expect ann.get("{project}/labelers").int_at("labelers.{i}.tests") == 5
    }

    expect ann.get("{project}/export").body.count(`"votes":1}`) == 10
  })
}
