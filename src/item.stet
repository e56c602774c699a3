// An item's votes, and its answer if it's a test. Its text is stored apart, so that the code that
// shows a text to a labeler has nothing else in hand.
import server/store
import ./panel { Vote }
import ./terms { Category }

pub type ItemText = Text
  where it.size <= 2_000 and not it.is_blank(), "must have some text, and at most 2,000 bytes"

// Votes are in the order that they arrived.
pub type Item { pub readonly answer: Category?, pub readonly votes: List<Vote> = [] }
  // Nobody labels the same item twice.
  // allow(slow-guard): an item has at most one vote from each of a project's 200 labelers.
  claim every vote in @votes { @votes.count(other => other.labeler == vote.labeler) == 1 }

pub Item is store.Row
pub Item is Equal

pub fn Item.new(answer: Category?) -> Item { Item { answer } }

pub fn Item.is_test(self) -> Bool { @answer is not none }

pub fn Item.has_vote_by(self, labeler: Str) -> Bool { @votes.any(vote => vote.labeler == labeler) }

pub fn Item.add_vote(edit self, vote: Vote) {
  require not @has_vote_by(vote.labeler)

  claim @votes == old @votes + [vote] and @answer == old @answer

  @votes.push(vote)
}
