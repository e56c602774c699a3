// These tests break each rule in `State.rules` on purpose. The routes never do, so nothing else
// would notice if a rule were weakened or removed.

// Ann manages the project "p".
fn example() -> State {
  var state = State {}
  project = Project { manager: "ann", name: "Pets", categories: ["cat", "dog"], terms: Terms {} }
  state.projects.insert("p", project)
  state
}

fn is_allowed(user_id: Str, make_edit: fn(edit State)) -> Bool {
  before = example()
  var after = copy before, tx = saved_state.fake_tx(user_id, Moment.epoch())
  make_edit(edit after)
  saved_state.run_rules(before, after, edit tx)
  tx.broken_rule is none
}

test "a project never changes" {
  expect is_allowed("ann", _ => {})
  expect not is_allowed("ann", state => state.projects.remove("p"))
  expect not is_allowed("ann", state => {
    _ = state.projects.update("p", project => { project.terms.accuracy_floor = 0 })
  })
}
