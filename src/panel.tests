import random

const cat = 0
const dog = 1
const fox = 2

fn card_from(counts: [[Int; 3]; 3]) -> Scorecard {
  var card = Scorecard(3)
  for truth, row in counts {
    for said, count in row {
      for _ in 0..count { card.record(truth, said) }
    }
  }

  card
}

fn example(terms: Terms = Terms {}) -> Panel {
  fair = card_from([[8, 1, 1], [1, 8, 1], [1, 1, 8]])
  Panel(terms, 3, Map.of_pairs([
    ("expert", card_from([[30, 0, 0], [0, 30, 0], [0, 0, 30]])),
    ("fair", fair),
    ("fair too", fair),
    ("calls foxes dogs", card_from([[30, 0, 0], [0, 30, 0], [0, 20, 10]])),
    ("dropped", card_from([[2, 4, 4], [4, 2, 4], [4, 4, 2]])),
  ]))
}

fn votes_of(pairs: [(Str, Category)]) -> List<Vote> {
  pairs.map(((labeler, said)) => Vote { labeler, said })
}

test "one expert is convincing, where it takes two fair labelers" {
  expect example().judge(votes_of([("expert", cat)])).status == :labeled
  expect example().judge(votes_of([("fair", cat)])).status == :needs_votes
  expect example().judge(votes_of([("fair", cat), ("fair too", cat)])).status == :labeled
}

test "an expert outweighs a majority" {
  verdict = example().judge(votes_of([("fair", dog), ("fair too", dog), ("expert", cat)]))
  expect verdict.guess?.category == cat
}

test "a vote is weak only for the categories that its labeler confuses" {
  panel = example(Terms { min_confidence: 90 })
  expect panel.judge(votes_of([("calls foxes dogs", cat)])).status == :labeled
  expect panel.judge(votes_of([("calls foxes dogs", dog)])).status == :needs_votes
  expect panel.judge(votes_of([("calls foxes dogs", dog), ("fair", fox)])).guess?.category == fox
}

test "the confidence follows Bayes' rule, and exactly the threshold is enough" {
  // Their accuracy is taken as 37/48, so they're right with a chance of (8 + 4 × 37/48) / 14.
  verdict = example().judge(votes_of([("fair", dog)]))
  expect verdict.guess == Guess { category: dog, confidence: 7917 }

  var exact = Panel { terms: Terms {}, category_count: 2, chances: Map() }
  exact.chances["ann"] = [[0.95, 0.05], [0.05, 0.95]]
  expect exact.judge(votes_of([("ann", dog)])).status == :labeled
}

test "a tie at the vote limit stays unresolved" {
  verdict = example(Terms { vote_limit: 2, min_confidence: 51 })
    .judge(votes_of([("fair", dog), ("fair too", cat)]))
  expect verdict.status == :at_vote_limit and verdict.votes == 2
}

test "a dropped labeler's vote has no weight, and doesn't use up the limit" {
  panel = example(Terms { vote_limit: 1 })
  expect panel.judge(votes_of([("dropped", dog)]))
    == Verdict { status: :needs_votes, guess: none, votes: 0 }
  expect panel.judge(votes_of([("dropped", dog), ("expert", cat), ("fair", fox)]))
    == panel.judge(votes_of([("expert", cat)]))
}

test "the most votes, from the surest labelers, who all disagree" {
  var cards = Map<Text, Scorecard>(), votes = List<Vote>(), card = Scorecard(50)
  for i in 0..20_000 { card.record(i % 15, i % 15) }
  for said in 0..15 {
    cards["{said}"] = card
    votes.push(Vote { labeler: "{said}", said })
  }

  expect Panel(Terms { vote_limit: 15 }, 50, cards).judge(votes).status == :at_vote_limit
}

// Each labeler is 85% accurate, and has one category that they often take for the next.
fn simulated_answer(edit rng: random.Rng, labeler: Int, truth: Category) -> Category {
  if truth == labeler % 3 and rng.chance(0.3) { return (truth + 1) % 3 }
  if rng.chance(0.08) { rng.below(3) } else { truth }
}

test "labels that are called 95% sure are right that often, for half of the vote limit" {
  var rng = random.new(each(0..5)), cards = Map<Text, Scorecard>()
  for labeler in 0..5 {
    var card = Scorecard(3)
    for i in 0..60 {
      card.record(i % 3, simulated_answer(edit rng, labeler, i % 3))
    }

    cards["{labeler}"] = card
  }

  panel = Panel(Terms {}, 3, cards)
  var labeled = 0, right = 0, votes_spent = 0
  for item in 0..3000 {
    truth = rng.below(3)
    var votes = List<Vote>()
    for turn in 0..5 {
      if panel.judge(votes).status is not :needs_votes { break }
      labeler = (item + turn) % 5
      votes.push(Vote { labeler: "{labeler}", said: simulated_answer(edit rng, labeler, truth) })
    }

    votes_spent += votes.size
    verdict = panel.judge(votes)
    if verdict.status is :labeled {
      labeled += 1
      if verdict.guess?.category == truth { right += 1 }
    }
  }

  expect labeled >= 2700 and 100 * right >= 95 * labeled and votes_spent <= 7500
}
