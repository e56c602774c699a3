// These tests break each rule in `State.rules` on purpose. The routes never do, so nothing else
// would notice if a rule were weakened or removed.
import ./panel { Vote }

// Ann manages the project "p", which has one item, and Bo labels for it.
fn example() -> State {
  var state = State {}
  project = Project { manager: "ann", name: "Pets", categories: ["cat", "dog"], terms: Terms {} }
  state.projects.insert("p", project)
  state.labelers.insert(("p", "bo"), Labeler { name: "bo", card: Scorecard(2) })
  state.texts.insert(("p", 0), "purrs")
  state.items.insert(("p", 0), Item(none))
  state
}

fn is_allowed(user_id: Str, make_edit: fn(edit State)) -> Bool {
  is_allowed_from(example(), user_id, make_edit)
}

fn is_allowed_from(before: State, user_id: Str, make_edit: fn(edit State)) -> Bool {
  var after = copy before, tx = saved_state.fake_tx(user_id, Moment.epoch())
  make_edit(edit after)
  saved_state.run_rules(before, after, edit tx)
  tx.broken_rule is none
}

test "a project never changes" {
  expect is_allowed("ann", _ => {})
  expect not is_allowed("ann", state => state.projects.remove("p"))
  expect not is_allowed("ann", state => {
    _ = state.projects.update("p", project => { project.terms.accuracy_floor = 0 })
  })
}

fn change_bo(edit state: State, change: fn(edit Labeler)) {
  expect state.labelers.update(("p", "bo"), change)
}

test "only the manager adds or removes a labeler" {
  cy = Labeler { name: "cy", card: Scorecard(2) }
  expect is_allowed("ann", state => state.labelers.insert(("p", "cy"), cy))
  expect not is_allowed("cy", state => state.labelers.insert(("p", "cy"), cy))
  expect is_allowed("ann", state => change_bo(edit state, bo => { bo.is_active = false }))
  expect not is_allowed("bo", state => change_bo(edit state, bo => { bo.is_active = false }))
}

test "only a labeler's own answers change their scorecard" {
  expect is_allowed("bo", state => change_bo(edit state, bo => bo.card.record(0, 1)))
  expect not is_allowed("ann", state => change_bo(edit state, bo => bo.card.record(0, 1)))
  expect not is_allowed("ann", state => state.labelers.remove(("p", "bo")))
}

test "only the manager adds a text or an item, and then it stays as it is" {
  expect is_allowed("ann", state => state.texts.insert(("p", 1), "barks"))
  expect not is_allowed("bo", state => state.texts.insert(("p", 1), "barks"))
  expect not is_allowed("ann", state => state.texts.put(("p", 0), "barks"))
  expect is_allowed("ann", state => state.items.insert(("p", 1), Item(1)))
  expect not is_allowed("bo", state => state.items.insert(("p", 1), Item(1)))
  expect not is_allowed("ann", state => state.items.put(("p", 0), Item(1)))
  expect not is_allowed("ann", state => state.items.remove(("p", 0)))
}

fn vote_as(edit state: State, labeler: Str, said: Category = 0) {
  var item = Item(none)
  item.add_vote(Vote { labeler, said })
  state.items.put(("p", 0), item)
}

test "a vote is added only by its own labeler, and never changes" {
  expect is_allowed("bo", state => vote_as(edit state, "bo"))
  expect not is_allowed("bo", state => vote_as(edit state, "cy"))
  expect not is_allowed("ann", state => vote_as(edit state, "ann"))

  var voted = example()
  vote_as(edit voted, "bo")
  expect not is_allowed_from(voted, "bo", state => vote_as(edit state, "bo", said: 1))
  expect not is_allowed_from(voted, "bo", state => state.items.put(("p", 0), Item(none)))
}

test "someone who is removed or below the floor can't vote, or mend their scorecard" {
  var stopped = example()
  if each(true, false) {
    change_bo(edit stopped, bo => { bo.is_active = false })
  } else {
    change_bo(edit stopped, bo => for _ in 0..4 { bo.card.record(0, 1) })
  }

  expect not is_allowed_from(stopped, "bo", state => vote_as(edit state, "bo"))
  expect not is_allowed_from(
    stopped,
    "bo",
    state => change_bo(edit state, bo => bo.card.record(0, 0)),
  )
}
