// README.md's arithmetic in whole numbers, so that a test knows exactly when two categories tie. It
// shares no code with the server.
import big { Nat }

pub data TestAnswer { truth: Int, said: Int }

// One vote, with every answer that its labeler has given to a test.
pub data Ballot { said: Int, tests: List<TestAnswer> }

pub fn times(a: Nat, b: Int) -> Nat { a.mul(Nat.from_u64(u64(b))) }

// The chance of this vote on an item that's really `truth`, times a number that's the same for
// every `truth`.
fn scaled_chance(k: Int, ballot: Ballot, truth: Int) -> Nat {
  tests = ballot.tests
  whole = k * (tests.size + 2) * (k - 1)
  accuracy = (k * tests.count(it => it.said == it.truth) + 2) * (k - 1)
  usual = if ballot.said == truth { accuracy } else { (whole - accuracy) / (k - 1) }
  alike = tests.count(it => it.truth == truth and it.said == ballot.said)

  // In place of dividing by this category's denominator, multiply by all of the others'.
  var chance = Nat.from_u64(u64(alike * whole + 4 * usual))
  for other in 0..k {
    if other != truth {
      chance = times(chance, tests.count(it => it.truth == other) + 4)
    }
  }

  chance
}

// One for each category, in proportion to its chance of being right.
pub fn weights(category_count: Size, ballots: [Ballot]) -> List<Nat> {
  List.filled_by(category_count, truth => {
    var product = Nat.from_u64(1)
    for ballot in ballots {
      product = product.mul(scaled_chance(category_count, ballot, truth))
    }

    product
  })
}

// The earliest category that no other outweighs.
pub fn best_guess(category_count: Size, ballots: [Ballot]) -> Int {
  all_weights = weights(category_count, ballots)
  all_weights.find_where(weight => all_weights.all(other => weight.compare(other) >= 0))
    else panic("one of them is the heaviest")
}
