// These tests break each rule in `State.rules` on purpose. The routes never do, so nothing else
// would notice if a rule were weakened or removed.
import ./panel { Vote }

// Ann manages the project "p". Bo labels for it, and his page has two of its three items: a real
// one, and a test whose answer is 1.
fn example() -> State {
  var state = State {}
  project = Project { manager: "ann", name: "Pets", categories: ["cat", "dog"], terms: Terms {} }
  state.projects.insert("p", project)
  state.labelers.insert(("p", "bo"), Labeler {
    name: "bo",
    card: Scorecard(2),
    page: page_of([0, 1]),
  })

  add_item(edit state, 0, none)
  add_item(edit state, 1, 1)
  add_item(edit state, 2, none)
  state
}

fn page_of(numbers: [Int]) -> Page { Page { id: "page", numbers, held_until: Moment.epoch() } }

fn add_item(edit state: State, number: Int, answer: Category?) {
  state.texts.insert(("p", number), "text {number}")
  state.items.insert(("p", number), Item(answer))
}

fn is_allowed(user_id: Str, make_edit: fn(edit State)) -> Bool {
  broken_rule(example(), user_id, make_edit) is none
}

// The rules overlap, so this asks which one refused. Otherwise one could be lost behind another.
fn breaks(rule: Str, user_id: Str, make_edit: fn(edit State)) -> Bool {
  breaks_from(example(), rule, user_id, make_edit)
}

fn breaks_from(before: State, rule: Str, user_id: Str, make_edit: fn(edit State)) -> Bool {
  broken_rule(before, user_id, make_edit) is some(name) and name.starts_with(rule)
}

fn broken_rule(before: State, user_id: Str, make_edit: fn(edit State)) -> Text? {
  var after = copy before, tx = saved_state.fake_tx(user_id, Moment.epoch())
  make_edit(edit after)
  saved_state.run_rules(before, after, edit tx)
  tx.broken_rule.map(name => "{name}")
}

fn change_bo(edit state: State, change: fn(edit Labeler)) {
  expect state.labelers.update(("p", "bo"), change)
}

fn vote_as(edit state: State, labeler: Str, number: Int, said: Category = 0) {
  expect state.items.update(("p", number), item => item.add_vote(Vote { labeler, said }))
}

// Bo says 0 of both texts and ends his page, and `score` is all that's done to his scores.
fn answer_with(edit state: State, score: fn(edit Labeler)) {
  for number in [0, 1] { vote_as(edit state, "bo", number) }
  change_bo(edit state, bo => {
    bo.page = none
    score(edit bo)
  })
}

fn score_fairly(edit bo: Labeler) {
  bo.card.record(1, 0)
  bo.real_votes += 1
}

fn answered() -> State {
  var state = example()
  answer_with(edit state, score_fairly)
  state
}

test "nothing about a project changes but its manager" {
  rule = "nothing about a project"
  expect is_allowed("ann", _ => {})
  expect breaks(rule, "ann", state => state.projects.remove("p"))
  expect breaks(rule, "ann", state => {
    _ = state.projects.update("p", project => {
      project.manager = each("ann", "cy")
      match each(0..3) {
        0 => project.terms.accuracy_floor = 0
        1 => project.categories = ["dog", "cat"]
        else => project.name = "Birds"
      }
    })
  })
}

test "a project's manager is whoever created it" {
  project = Project { manager: "cy", name: "Birds", categories: ["owl", "jay"], terms: Terms {} }
  expect is_allowed("cy", state => state.projects.insert("q", project))
  expect breaks("a project's manager is", "bo", state => state.projects.insert("q", project))
}

test "a manager can't be their own labeler" {
  ann = Labeler { name: "ann", card: Scorecard(2) }
  expect breaks("a manager can't", "ann", state => state.labelers.insert(("p", "ann"), ann))
}

fn set_manager(edit state: State, member: Str) {
  expect state.projects.update("p", project => { project.manager = member })
}

fn hand_to(edit state: State, member: Str) {
  manager = state.projects.get("p")?.manager else panic("there's a project")
  state.past_managers.put(("p", manager), ())
  set_manager(edit state, member)
}

test "the past managers are just those who have handed the project over" {
  rule = "the past managers"
  expect breaks(rule, "ann", state => set_manager(edit state, "cy"))
  expect breaks(rule, "ann", state => state.past_managers.put(("p", each("ann", "bo")), ()))

  var handed = example()
  hand_to(edit handed, "cy")
  expect breaks_from(handed, rule, "cy", state => state.past_managers.remove(("p", "ann")))
}

test "nobody who has handed a project over is added as its labeler" {
  var before = example()
  change_bo(edit before, bo => { bo.is_active = false })
  for member in ["bo", "cy"] { hand_to(edit before, member) }

  (rule, ann) = ("a manager can't", Labeler { name: "ann", card: Scorecard(2) })
  expect breaks_from(before, rule, "cy", state => state.labelers.insert(("p", "ann"), ann))
  expect breaks_from(before, rule, "cy", state => {
    change_bo(edit state, bo => { bo.is_active = true })
  })
}

test "only the manager hands a project over" {
  expect is_allowed("ann", state => hand_to(edit state, "cy"))
  expect breaks("a project's manager is", each("bo", "cy", ""), state => hand_to(edit state, "cy"))
}

test "a handover changes no labeler, item or text" {
  expect breaks("a handover changes", "ann", state => {
    hand_to(edit state, "cy")
    match each(0..3) {
      0 => change_bo(edit state, bo => { bo.is_active = false })
      1 => set_answer(edit state, 0, 1)
      else => state.texts.insert(("p", 3), "barks")
    }
  })
}

test "a labeler becomes the manager only once they're removed, and then stays removed" {
  rule = "a manager can't"
  expect breaks(rule, "ann", state => hand_to(edit state, "bo"))

  var before = example()
  change_bo(edit before, bo => { bo.is_active = false })
  expect broken_rule(before, "ann", state => hand_to(edit state, "bo")) is none

  hand_to(edit before, "bo")
  expect breaks_from(before, rule, "bo", state => {
    change_bo(edit state, bo => { bo.is_active = true })
  })
}

test "only the manager adds or removes a labeler" {
  cy = Labeler { name: "cy", card: Scorecard(2) }
  expect is_allowed("ann", state => state.labelers.insert(("p", "cy"), cy))
  expect not is_allowed("cy", state => state.labelers.insert(("p", "cy"), cy))
  expect is_allowed("ann", state => change_bo(edit state, bo => { bo.is_active = false }))
  expect not is_allowed("bo", state => change_bo(edit state, bo => { bo.is_active = false }))
}

fn set_disqualified(edit state: State, to: Bool) {
  change_bo(edit state, bo => { bo.is_disqualified = to })
}

test "only the manager disqualifies a labeler or undoes it, and nothing else of theirs changes" {
  (rule, to) = ("only the manager disqualifies", each(true, false))
  var before = example()
  set_disqualified(edit before, not to)
  expect broken_rule(before, "ann", state => set_disqualified(edit state, to)) is none
  expect breaks_from(before, rule, each("bo", "cy"), state => set_disqualified(edit state, to))
  expect breaks_from(before, rule, "ann", state => {
    set_disqualified(edit state, to)
    change_bo(edit state, bo => match each(0..3) {
      0 => bo.is_active = false
      1 => bo.page = none
      else => bo.card.record(0, 1)
    })
  })

  cy = Labeler { name: "cy", card: Scorecard(2), is_disqualified: true }
  expect breaks(rule, "ann", state => state.labelers.insert(("p", "cy"), cy))
}

test "only a labeler's own answers change their scorecard" {
  rule = "only a labeler's own answers"
  expect is_allowed("bo", state => answer_with(edit state, score_fairly))
  expect breaks(rule, "ann", state => change_bo(edit state, bo => bo.card.record(0, 1)))
  expect not is_allowed("ann", state => state.labelers.remove(("p", "bo")))
}

test "only the manager adds a text or an item, and then it stays real or a test" {
  (text_rule, item_rule) = ("only the manager adds a text", "only the manager adds an item")
  expect is_allowed("ann", state => add_item(edit state, 3, 1))
  expect breaks(text_rule, "bo", state => state.texts.insert(("p", 3), "barks"))
  expect breaks(text_rule, "ann", state => state.texts.put(("p", 0), "barks"))
  expect breaks(item_rule, "bo", state => state.items.insert(("p", 3), Item(1)))
  expect breaks(item_rule, "ann", state => state.items.put(("p", 0), Item(1)))
  expect breaks(item_rule, "ann", state => state.items.put(("p", 1), Item(none)))
  expect breaks(item_rule, "ann", state => {
    add_item(edit state, 3, none)
    vote_as(edit state, "bo", 3)
  })

  expect breaks(item_rule, "ann", state => state.items.remove(("p", 0)))
}

test "a new item has a text, and leaves no gap in the numbers" {
  rule = "a new item has"
  expect breaks(rule, "ann", state => state.items.insert(("p", 3), Item(none)))
  expect breaks(rule, "ann", state => add_item(edit state, each(-1, 4), none))
}

test "a vote is added only by its own labeler, and never changes" {
  rule = "a vote is added only"
  expect breaks(rule, "bo", state => vote_as(edit state, "cy", 0))
  expect breaks(rule, "ann", state => vote_as(edit state, "ann", 0))
  expect breaks_from(answered(), rule, "bo", state => state.items.put(("p", 0), Item(none)))
  expect breaks_from(answered(), rule, "bo", state => {
    state.items.put(("p", 0), Item(none))
    vote_as(edit state, "bo", 0, said: 1)
  })
}

test "someone who is removed, disqualified or below the floor can't vote, or mend their scorecard" {
  var stopped = example()
  match each(0..3) {
    0 => change_bo(edit stopped, bo => { bo.is_active = false })
    1 => set_disqualified(edit stopped, true)
    else => change_bo(edit stopped, bo => for _ in 0..4 { bo.card.record(0, 1) })
  }

  expect breaks_from(stopped, "a vote is added only", "bo", state => vote_as(edit state, "bo", 0))
  expect breaks_from(
    stopped,
    "a vote is added only",
    "bo",
    state => answer_with(edit state, score_fairly),
  )

  // With no vote, so that the rule above doesn't refuse it first. If Bo could vote, this would get
  // as far as a later rule.
  expect breaks_from(
    stopped,
    "only a labeler's own answers",
    "bo",
    state => change_bo(edit state, score_fairly),
  )
  expect breaks("a page ends only", "bo", state => change_bo(edit state, score_fairly))
}

fn give_page(edit state: State, numbers: [Int]) {
  change_bo(edit state, bo => { bo.page = page_of(numbers) })
}

test "a new page has nothing twice, and nothing that its labeler has voted on" {
  rule = "a new page"
  expect broken_rule(answered(), "bo", state => give_page(edit state, [2])) is none
  expect breaks_from(answered(), rule, "bo", state => give_page(edit state, [2, 2]))
  expect breaks_from(answered(), rule, "bo", state => give_page(edit state, [2, 1]))
}

test "a vote is for an item on its labeler's page, and ends that page" {
  rule = "a vote is for an item"
  expect breaks(rule, "bo", state => vote_as(edit state, "bo", 1))
  expect breaks_from(answered(), rule, "bo", state => vote_as(edit state, "bo", 2))
  expect breaks(rule, "bo", state => {
    answer_with(edit state, score_fairly)
    vote_as(edit state, "bo", 2)
  })
}

test "a page can't be dropped, swapped or answered in part" {
  rule = "a page ends only"
  expect breaks(rule, "bo", state => change_bo(edit state, bo => { bo.page = none }))
  expect breaks(rule, "bo", state => give_page(edit state, [0, 2]))
  expect breaks(rule, "bo", state => {
    vote_as(edit state, "bo", 0)
    change_bo(edit state, bo => {
      bo.page = none
      bo.real_votes += 1
    })
  })
}

test "a labeler's scores change by just their votes" {
  rule = "a page ends only"
  expect breaks(rule, "bo", state => change_bo(edit state, bo => bo.card.record(0, 0)))
  expect breaks(rule, "bo", state => change_bo(edit state, bo => { bo.real_votes += 1 }))
  expect breaks_from(answered(), rule, "bo", state => {
    change_bo(edit state, bo => { bo.card = Scorecard(2) })
  })

  // Each of these is a truth and what was said, and only (1, 0) happened.
  wrong_scores: List<List<(Category, Category)>> = [
    [],
    [(1, 1)],
    [(0, 1)],
    [(1, 0), (1, 0)],
    [(1, 0), (0, 0)],
  ]
  for scores in wrong_scores {
    expect breaks(rule, "bo", state => answer_with(edit state, bo => {
      for (truth, said) in scores { bo.card.record(truth, said) }
      bo.real_votes += 1
    }))
  }

  for real_votes in [0, 2] {
    expect breaks(rule, "bo", state => answer_with(edit state, bo => {
      bo.card.record(1, 0)
      bo.real_votes = real_votes
    }))
  }
}

test "a new labeler has a blank scorecard" {
  var cy = Labeler { name: "cy", card: Scorecard(2) }
  match each(0..3) {
    0 => cy.card.record(0, 0)
    1 => cy.card = Scorecard(3)
    else => cy.real_votes = 1
  }

  expect breaks("a new labeler", "ann", state => state.labelers.insert(("p", "cy"), cy))
}

fn set_answer(edit state: State, number: Int, answer: Category?) {
  expect state.items.update(("p", number), item => item.set_answer(answer))
}

// Each is a truth and what was said.
fn score_bo(edit state: State, scores: [(Category, Category)]) {
  var card = Scorecard(2)
  for (truth, said) in scores { card.record(truth, said) }
  change_bo(edit state, bo => { bo.card = card })
}

test "only the manager changes an answer" {
  expect is_allowed("ann", state => set_answer(edit state, 1, 0))
  expect breaks("only the manager adds an item", "bo", state => set_answer(edit state, 1, 0))
}

test "a corrected test moves just its own vote on a scorecard" {
  expect broken_rule(answered(), "ann", state => {
    set_answer(edit state, 1, 0)
    score_bo(edit state, [(0, 0)])
  }) is none

  wrong_scores: List<List<(Category, Category)>> = [
    [],
    [(1, 0)],
    [(1, 1)],
    [(0, 1)],
    [(0, 0), (1, 0)],
    [(0, 0), (0, 0)],
  ]
  for scores in wrong_scores {
    expect breaks_from(answered(), "one test's answer changes", "ann", state => {
      set_answer(edit state, 1, 0)
      score_bo(edit state, scores)
    })
  }

  expect breaks_from(answered(), "a page ends only", "ann", state => {
    set_answer(edit state, 1, 0)
    score_bo(edit state, [(0, 0)])
    change_bo(edit state, bo => { bo.real_votes += 1 })
  })
}

test "a corrected test changes the scorecard of nobody who hasn't voted on it" {
  expect breaks("only a labeler's own answers", "ann", state => {
    set_answer(edit state, 1, 0)
    score_bo(edit state, [(0, 0)])
  })
}

test "two tests can't be corrected with one rescoring" {
  var before = answered()
  add_item(edit before, 3, 1)
  vote_as(edit before, "bo", 3)
  score_bo(edit before, [(1, 0), (1, 0)])
  expect breaks_from(before, "one test's answer changes", "ann", state => {
    for number in [1, 3] { set_answer(edit state, number, 0) }
    score_bo(edit state, [(0, 0), (1, 0)])
  })
}

test "a withdrawn test comes off each scorecard, and a vote on it counts as nothing" {
  withdraw_rule = "one test's answer changes"
  expect breaks_from(answered(), withdraw_rule, "ann", state => set_answer(edit state, 1, none))
  expect broken_rule(answered(), "ann", state => {
    set_answer(edit state, 1, none)
    score_bo(edit state, [])
  }) is none

  var before = example()
  set_answer(edit before, 1, none)
  expect breaks_from(
    before,
    "a page ends only",
    "bo",
    state => answer_with(edit state, score_fairly),
  )
  for real_votes in [1, 2] {
    broken = broken_rule(before, "bo", state => answer_with(edit state, bo => {
      bo.real_votes = real_votes
    }))

    expect (broken is none) == (real_votes == 1)
  }
}

test "only the manager settles or reopens an item, and that scores nobody" {
  var settled = answered()
  set_answer(edit settled, 0, 1)
  (before, answer) = each<(State, Category?)>((answered(), 1), (settled, 0), (settled, none))
  expect broken_rule(before, "ann", state => set_answer(edit state, 0, answer)) is none
  expect breaks_from(
    before,
    "only the manager adds an item",
    "bo",
    state => set_answer(edit state, 0, answer),
  )
  expect breaks_from(before, "only a labeler's own answers", "ann", state => {
    set_answer(edit state, 0, answer)
    score_bo(edit state, [(1, 0), (1, 0)])
  })
}
