// What a labeler's answers to test items say about them: whether they're below the accuracy floor,
// and which categories they confuse.
import server/store
import ./terms { Category, Terms }

// `counts[truth][said]` is how often they answered `said` to a test item whose answer is `truth`.
pub type Scorecard {
  pub readonly counts: List<List<Size>>,
  pub readonly answered: Size = 0,
  pub readonly mistakes: Size = 0,
}
  claim every row in @counts { row.size == @counts.size }
  // The floor is judged by these two totals, and the weights by the counts.
  claim @answered == @counts.sum(row => row.sum())
  claim @answered - @mistakes == List.filled_by(@counts.size, truth => @counts[truth][truth]).sum()

pub Scorecard is store.Row
pub Scorecard is Equal

pub fn Scorecard.new(category_count: Size) -> Scorecard {
  claim result.answered == 0 and result.mistakes == 0 and result.counts.size == category_count
  claim every row in result.counts {
    every times in row { times == 0 }
  }

  Scorecard { counts: List.filled(category_count, List.filled(category_count, Size(0))) }
}

pub fn Scorecard.record(edit self, truth: Category, said: Category) {
  claim @answered == old @answered + 1
  claim @mistakes == old @mistakes + if said == truth { 0 } else { 1 }
  claim @counts.size == (old @counts).size
  claim every t in 0..@counts.size {
    every s in 0..@counts.size {
      @counts[t][s] == (old @counts)[t][s] + Int(t == truth and s == said)
    }
  }

  spec right_before = List.filled_by(@counts.size, t => @counts[t][t])
  @counts[truth][said] += 1
  @answered += 1
  if said != truth { @mistakes += 1 }
  prove List.filled_by(@counts.size, t => @counts[t][t])
    == right_before.with_item_at(truth, @counts[truth][truth])
}

// Takes back what `record` added.
pub fn Scorecard.forget(edit self, truth: Category, said: Category) {
  claim @counts.size == (old @counts).size
  claim every t in 0..@counts.size {
    every s in 0..@counts.size {
      @counts[t][s] == (old @counts)[t][s] - Int(t == truth and s == said)
    }
  }

  spec right_before = List.filled_by(@counts.size, t => @counts[t][t])
  @counts[truth][said] -= 1
  @answered -= 1
  if said != truth { @mistakes -= 1 }
  prove List.filled_by(@counts.size, t => @counts[t][t])
    == right_before.with_item_at(truth, @counts[truth][truth])
}

pub fn Scorecard.is_on_trial(self, terms: Terms) -> Bool { @answered < terms.trial_tests }

// During the trial, the tests that are still to come count as right. So one early slip isn't fatal,
// but someone who can no longer reach the floor is stopped at once.
pub fn Scorecard.is_below_floor(self, terms: Terms) -> Bool {
  claim if @answered >= terms.trial_tests {
    result == (100 * (@answered - @mistakes) < terms.accuracy_floor * @answered)
  }

  claim if @answered < terms.trial_tests {
    result == (100 * (terms.trial_tests - @mistakes) < terms.accuracy_floor * terms.trial_tests)
  }

  // Nobody is dropped while their real accuracy is at the floor or above it.
  claim if result {
    100 * (@answered - @mistakes) < terms.accuracy_floor * @answered
  }

  100 * @mistakes > (100 - terms.accuracy_floor) * max(@answered, terms.trial_tests)
}

// A few answers are weak evidence, so each estimate is mixed with some imaginary ones. Overall
// accuracy starts from two blind guesses. Each category starts from four answers at that overall
// accuracy, which is all there is to go on for a category that hasn't been tested.
const imagined_guesses = 2.0
const imagined_answers = 4.0

// Estimates how this labeler answers: `result[truth][said]` is the chance that they say `said` of
// an item that is `truth`. None is 0 or 1, so no single vote can rule a category out.
pub fn Scorecard.chances(self) -> List<List<F64>> {
  category_count = F64(@counts.size)
  accuracy = (F64(@answered - @mistakes) + imagined_guesses / category_count)
    / (F64(@answered) + imagined_guesses)
  each_mistake = (1.0 - accuracy) / (category_count - 1.0)

  List.filled_by(@counts.size, truth => {
    answers = F64(@counts[truth].sum()) + imagined_answers
    List.filled_by(@counts.size, said => {
      expected = if said == truth { accuracy } else { each_mistake }
      (F64(@counts[truth][said]) + imagined_answers * expected) / answers
    })
  })
}
