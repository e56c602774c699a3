fn card_with(right: Int, wrong: Int) -> Scorecard {
  var card = Scorecard(3)
  for _ in 0..right { card.record(0, 0) }
  for _ in 0..wrong { card.record(0, 1) }
  card
}

fn is_near(a: F64, b: F64) -> Bool { (a - b).abs() < 1e-12 }

test "exactly the floor is enough" {
  expect not card_with(14, 6).is_below_floor(Terms {})
  expect card_with(14, 7).is_below_floor(Terms {})
}

test "a labeler on trial is dropped only once the floor is out of reach" {
  expect not card_with(0, 3).is_below_floor(Terms {})
  expect card_with(0, 4).is_below_floor(Terms {})
}

test "a floor of 0 drops nobody, and one of 100 allows no mistake" {
  expect not card_with(0, 50).is_below_floor(Terms { accuracy_floor: 0 })
  expect not card_with(50, 0).is_below_floor(Terms { accuracy_floor: 100 })
  expect card_with(50, 1).is_below_floor(Terms { accuracy_floor: 100 })
}

test "someone who hasn't been tested is taken to be guessing" {
  expect Scorecard(4).chances().all(row => row.all(chance => is_near(chance, 0.25)))
}

test "a confusion is learned for its own category, and in its own direction" {
  // Their accuracy is taken as (6 + 2/3) / 12 = 5/9, which leaves 2/9 for each mistake.
  chances = card_with(6, 4).chances()
  expect is_near(chances[0][1], (4.0 + 8.0 / 9.0) / 14.0)
  expect is_near(chances[0][2], (8.0 / 9.0) / 14.0)
  expect is_near(chances[1][0], 2.0 / 9.0)
  expect is_near(chances[1][1], 5.0 / 9.0)
}

type OneOfThree = Int where 0 <= it < 3

test "each category's chances add up to 1, and none is 0" (tests: List<(OneOfThree, OneOfThree)>) {
  var card = Scorecard(3)
  for (truth, said) in tests { card.record(truth, said) }
  for row in card.chances() {
    expect is_near(row[0] + row[1] + row[2], 1.0) and row.all(chance => chance > 0.0)
  }
}
