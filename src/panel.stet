// Turns an item's votes into a verdict.
//
// Verdicts are never stored. Each request works out those that it needs from the votes and the
// scorecards as they are now, so when a labeler is dropped there's no old verdict to take back.
import ./scorecard { Scorecard }
import ./terms { Category, Terms }

pub data Vote { labeler: Text, said: Category }

// In hundredths of a percent.
pub type Confidence = Int where 0 <= it <= 10_000

pub data Guess { category: Category, confidence: Confidence }

pub type Status = labeled | needs_votes | at_vote_limit

// `votes` is how many counted, and there's a guess if any did.
pub data Verdict { status: Status, guess: Guess?, votes: Size }

// The labelers whose votes count, each with their `Scorecard.chances`.
pub type Panel {
  pub readonly terms: Terms,
  category_count: Size,
  chances: Map<Text, List<List<F64>>>,
}

// `cards` has just the labelers whose votes count, as `State.panel` finds them.
pub fn Panel.new(terms: Terms, category_count: Size, cards: Map<Text, Scorecard>) -> Panel {
  claim result.terms == terms
  claim every labeler: Text { result.has(labeler) == cards.has(labeler) }

  var chances = Map<Text, List<List<F64>>>()
  for labeler, card in cards { chances[labeler] = card.chances() }

  Panel { terms, category_count, chances }
}

pub fn Panel.has(self, labeler: Str) -> Bool { @chances.has(labeler) }

// A page that's answered late can take an item past the vote limit. Those votes are spares, which
// move up if an earlier voter is dropped.
fn Panel.counted(self, votes: [Vote]) -> List<Vote> {
  var counted = votes.filter(vote => @has(vote.labeler))
  counted.truncate(@terms.vote_limit)
  counted
}

// Likelihoods that are really equal can come out apart as floats, by up to about 1e-10 of their
// size with the most votes and tests. So those that are closer than this are a tie.
const tie_margin = 1e-9

// A tie goes to the earlier category.
fn likeliest(likelihoods: [F64]) -> Int {
  highest = likelihoods.max() else panic("a project has categories")
  likelihoods.find_where(likelihood => likelihood >= highest * (1.0 - tie_margin))
    else panic("the highest is one of them")
}

// Bayes' rule, with all categories equally likely before the votes, and labelers who err
// independently.
fn Panel.weigh(self, counted: [Vote]) -> Guess {
  // There are at most 15 factors, and none is under 1e-12, so a product never rounds to 0.
  var likelihoods = List.filled(@category_count, 1.0)
  for vote in counted {
    chances = @chances.get(vote.labeler) else panic("only the panel's votes are counted")
    for truth in 0..@category_count { likelihoods[truth] *= chances[truth][vote.said] }
  }

  var total = 0.0
  for likelihood in likelihoods { total += likelihood }
  best = likeliest(likelihoods)
  confidence = (10_000.0 * likelihoods[best] / total).round().to_int(0, 10_000)
    else panic("a share of the total is between 0 and 1")
  Guess { category: best, confidence }
}

pub fn Panel.judge(self, votes: [Vote]) -> Verdict {
  claim result.votes == min(votes.count(vote => @has(vote.labeler)), @terms.vote_limit)
  claim (result.guess is none) == (result.votes == 0)
  claim (result.status is :labeled)
    == (result.guess is some(guess) and guess.confidence >= 100 * @terms.min_confidence)
  claim if result.status is not :labeled {
    (result.status is :needs_votes) == (result.votes < @terms.vote_limit)
  }

  counted = @counted(votes)
  if counted.is_empty() {
    return Verdict { status: :needs_votes, guess: none, votes: 0 }
  }

  guess = @weigh(counted)
  status: Status = if guess.confidence >= 100 * @terms.min_confidence {
    :labeled
  } else if counted.size < @terms.vote_limit {
    :needs_votes
  } else {
    :at_vote_limit
  }

  Verdict { status, guess, votes: counted.size }
}

// Every verdict is what it would be if a labeler who is off the panel had never voted.
pub proof fn dropped_votes_are_ignored(panel: Panel, votes: [Vote], dropped: Text) {
  require not panel.has(dropped)

  spec others = votes.filter(vote => vote.labeler != dropped)
  claim if panel.judge(votes) returns verdict {
    if panel.judge(others) returns without { verdict == without }
  }

  prove identical(
    others.filter(vote => panel.has(vote.labeler)),
    votes.filter(vote => panel.has(vote.labeler)),
  )
  prove identical(panel.counted(others), panel.counted(votes))
}
