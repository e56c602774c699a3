import big { Nat }
import random
import ./exact { Ballot, TestAnswer, times }
import ./state { Labeler, Project, State }

const cat = 0
const dog = 1
const fox = 2

fn card_from(counts: [[Int; 3]; 3]) -> Scorecard {
  var card = Scorecard(3)
  for truth, row in counts {
    for said, count in row {
      for _ in 0..count { card.record(truth, said) }
    }
  }

  card
}

// The panel of a project whose labelers have these scorecards, which leaves out those who are
// dropped.
fn panel_of(terms: Terms, cards: [(Text, Scorecard)]) -> Panel {
  var state = State {}
  for (name, card) in cards {
    state.labelers.insert(("pets", name), Labeler { name, card })
  }

  state.panel("pets", Project {
    manager: "ann",
    name: "Pets",
    categories: ["cat", "dog", "fox"],
    terms,
  })
}

fn example(terms: Terms = Terms {}) -> Panel {
  fair = card_from([[8, 1, 1], [1, 8, 1], [1, 1, 8]])
  panel_of(terms, [
    ("expert", card_from([[30, 0, 0], [0, 30, 0], [0, 0, 30]])),
    ("fair", fair),
    ("fair too", fair),
    ("calls foxes dogs", card_from([[30, 0, 0], [0, 30, 0], [0, 20, 10]])),
    ("dropped", card_from([[2, 4, 4], [4, 2, 4], [4, 4, 2]])),
  ])
}

fn votes_of(pairs: [(Str, Category)]) -> List<Vote> {
  pairs.map(((labeler, said)) => Vote { labeler, said })
}

test "one expert is convincing, where it takes two fair labelers" {
  expect example().judge(votes_of([("expert", cat)])).status == :labeled
  expect example().judge(votes_of([("fair", cat)])).status == :needs_votes
  expect example().judge(votes_of([("fair", cat), ("fair too", cat)])).status == :labeled
}

test "an expert outweighs a majority" {
  verdict = example().judge(votes_of([("fair", dog), ("fair too", dog), ("expert", cat)]))
  expect verdict.guess?.category == cat
}

test "a vote is weak only for the categories that its labeler confuses" {
  panel = example(Terms { min_confidence: 90 })
  expect panel.judge(votes_of([("calls foxes dogs", cat)])).status == :labeled
  expect panel.judge(votes_of([("calls foxes dogs", dog)])).status == :needs_votes
  expect panel.judge(votes_of([("calls foxes dogs", dog), ("fair", fox)])).guess?.category == fox
}

test "the confidence follows Bayes' rule, and exactly the threshold is enough" {
  // Their accuracy is taken as 37/48, so they're right with a chance of (8 + 4 × 37/48) / 14.
  verdict = example().judge(votes_of([("fair", dog)]))
  expect verdict.guess == Guess { category: dog, confidence: 7917 }

  var exact = Panel { terms: Terms {}, category_count: 2, chances: Map() }
  exact.chances["ann"] = [[0.95, 0.05], [0.05, 0.95]]
  expect exact.judge(votes_of([("ann", dog)])).status == :labeled
}

test "a tie at the vote limit stays unresolved" {
  verdict = example(Terms { vote_limit: 2, min_confidence: 51 })
    .judge(votes_of([("fair", dog), ("fair too", cat)]))
  expect verdict.status == :at_vote_limit and verdict.votes == 2
  expect verdict.guess?.category == cat
}

fn expect_exact_guess(category_count: Size, ballots: [Ballot]) {
  var cards = Map<Text, Scorecard>(), votes = List<Vote>()
  for labeler, ballot in ballots {
    var card = Scorecard(category_count)
    for answer in ballot.tests { card.record(answer.truth, answer.said) }
    cards["{labeler}"] = card
    votes.push(Vote { labeler: "{labeler}", said: ballot.said })
  }

  panel = Panel(Terms { vote_limit: 15, accuracy_floor: 0 }, category_count, cards)
  guess = panel.judge(votes).guess else panic("there are votes")
  expect guess.category == exact.best_guess(category_count, ballots)

  // The confidence is within half a unit of that category's share.
  weights = exact.weights(category_count, ballots)
  var total = Nat.zero()
  for weight in weights { total = total.add(weight) }
  (given, share) = (times(total, 2 * guess.confidence), times(weights[guess.category], 20_000))
  expect given.compare(share.add(total)) <= 0 and share.compare(given.add(total)) <= 0
}

fn all_right(tests: Size) -> List<TestAnswer> {
  List.filled_by(tests, i => TestAnswer { truth: i % 3, said: i % 3 })
}

test "a tie goes to the earlier category, in whatever order equal labelers vote" {
  for voters in 1..=6 {
    for pattern in 0..3.pow(voters) {
      expect_exact_guess(3, List.filled_by(voters, i => Ballot {
        said: pattern / 3.pow(i) % 3,
        tests: all_right(3),
      }))
    }
  }
}

// No order of multiplying would mend this one: 1/3 and (1 - 1/3) / 2 are different floats.
test "a vote that says nothing leaves every category tied" {
  for category_count in 2..=50 {
    expect_exact_guess(category_count, [Ballot { said: category_count - 1, tests: [] }])
  }
}

test "a slight lead isn't taken for a tie" {
  ballots = [
    Ballot { said: cat, tests: all_right(19_995) },
    Ballot { said: dog, tests: all_right(19_998) },
  ]
  expect exact.best_guess(3, ballots) == dog
  expect_exact_guess(3, ballots)
}

// There are only three scorecards among the voters, so that ties are common.
test "the guess and its confidence agree with exact arithmetic" (seed: Int) {
  var rng = random.new(seed)
  category_count = 2 + rng.below(4)
  records = List.filled_by(3, _ => List.filled_by(rng.below(8), _ => {
    truth = rng.below(category_count)
    TestAnswer { truth, said: if rng.chance(0.7) { truth } else { rng.below(category_count) } }
  }))

  expect_exact_guess(category_count, List.filled_by(1 + rng.below(15), _ => Ballot {
    said: rng.below(category_count),
    tests: records[rng.below(3)],
  }))
}

test "a dropped labeler's vote has no weight, and doesn't use up the limit" {
  panel = example(Terms { vote_limit: 1 })
  expect panel.judge(votes_of([("dropped", dog)]))
    == Verdict { status: :needs_votes, guess: none, votes: 0 }
  expect panel.judge(votes_of([("dropped", dog), ("expert", cat), ("fair", fox)]))
    == panel.judge(votes_of([("expert", cat)]))
}

test "the most votes, from the surest labelers, who all disagree" {
  var cards = Map<Text, Scorecard>(), votes = List<Vote>(), card = Scorecard(50)
  for i in 0..20_000 { card.record(i % 15, i % 15) }
  for said in 0..15 {
    cards["{said}"] = card
    votes.push(Vote { labeler: "{said}", said })
  }

  expect Panel(Terms { vote_limit: 15 }, 50, cards).judge(votes).status == :at_vote_limit
}

// Each labeler is 85% accurate, and has one category that they often take for the next.
fn simulated_answer(edit rng: random.Rng, labeler: Int, truth: Category) -> Category {
  if truth == labeler % 3 and rng.chance(0.3) { return (truth + 1) % 3 }
  if rng.chance(0.08) { rng.below(3) } else { truth }
}

test "labels that are called 95% sure are right that often, for half of the vote limit" {
  var rng = random.new(each(0..5)), cards = List<(Text, Scorecard)>()
  for labeler in 0..5 {
    var card = Scorecard(3)
    for i in 0..60 {
      card.record(i % 3, simulated_answer(edit rng, labeler, i % 3))
    }

    cards.push(("{labeler}", card))
  }

  panel = panel_of(Terms {}, cards)
  var labeled = 0, right = 0, votes_spent = 0
  for item in 0..3000 {
    truth = rng.below(3)
    var votes = List<Vote>()
    for turn in 0..5 {
      if panel.judge(votes).status is not :needs_votes { break }
      labeler = (item + turn) % 5
      votes.push(Vote { labeler: "{labeler}", said: simulated_answer(edit rng, labeler, truth) })
    }

    votes_spent += votes.size
    verdict = panel.judge(votes)
    if verdict.status is :labeled {
      labeled += 1
      if verdict.guess?.category == truth { right += 1 }
    }
  }

  expect labeled >= 2700 and 100 * right >= 95 * labeled and votes_spent <= 7500
}
