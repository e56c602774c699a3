// What a manager chooses when they create a project.
import json { Json }

pub const max_categories = 50

// A position in a project's list of categories.
pub type Category = Int where 0 <= it < max_categories

pub type Name = Text where 1 <= it.char_count() <= 100

pub type Categories = List<Name>
  where 2 <= it.size <= max_categories and are_distinct(it), "must be 2 to 50 different names"

fn are_distinct(names: [Name]) -> Bool {
  names.all(name => names.count(other => other == name) == 1)
}

// This is over half, so that two categories can't both be convincing.
pub type MinConfidence = Int where 51 <= it <= 99
pub type VoteLimit = Int where 1 <= it <= 15
pub type Percent = Int where 0 <= it <= 100
pub type TrialTests = Int where 1 <= it <= 100

pub data Terms {
  min_confidence: MinConfidence = 95,  // the percentage at which an answer is convincing
  vote_limit: VoteLimit = 5,           // the most votes that count for one item
  accuracy_floor: Percent = 70,
  trial_tests: TrialTests = 10,  // the fewest test items on which a labeler's accuracy is judged
}

pub Terms is Json
