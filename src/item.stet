// An item's kind and its votes. Its text is stored apart, so that the code that shows a text to a
// labeler has nothing else in hand.
import server/store
import ./panel { Panel, Vote }
import ./terms { Category }

pub type ItemText = Text
  where it.size <= 2_000 and not it.is_blank(), "must have some text, and at most 2,000 bytes"

// The first two are real items: one that's left to its votes, and one that the manager decided.
// The last is a test that's out of use.
pub type Kind = unsettled | settled(label: Category) | test(answer: Category) | withdrawn

// Votes are in the order that they arrived.
pub type Item { pub readonly kind: Kind, pub readonly votes: List<Vote> = [] }
  // Nobody labels the same item twice.
  // allow(slow-guard): an item has at most one vote from each of a project's 200 labelers.
  claim every vote in @votes { @votes.count(other => other.labeler == vote.labeler) == 1 }

pub Item is Equal

pub Item is store.Row {
  version = 2
  fn upgrade(take old: ItemV1) -> Item {
    Item { kind: Kind.uploaded_with(old.answer), votes: old.votes }
  }
}

// An item as it was first saved, when one with an answer was a test.
type ItemV1 { answer: Category?, votes: List<Vote> = [] }
  // allow(slow-guard): as for Item.
  claim every vote in @votes { @votes.count(other => other.labeler == vote.labeler) == 1 }

pub ItemV1 is store.Row

pub fn Kind.uploaded_with(answer: Category?) -> Kind {
  if answer is some(category) { :test(category) } else { :unsettled }
}

pub fn Item.new(answer: Category?) -> Item { Item { kind: Kind.uploaded_with(answer) } }

pub fn Item.is_real(self) -> Bool { @kind is :unsettled | :settled(_) }

// One that's withdrawn isn't counted as a test, and isn't real either.
pub fn Item.is_test(self) -> Bool { @kind is :test(_) }

// What its votes are scored against, if they're scored at all.
pub fn Item.answer(self) -> Category? {
  // The rules for scorecards go by this too, so they wouldn't notice if settling scored someone.
  claim if @is_real() or @kind is :withdrawn { result is none }

  if @kind is :test(answer) { answer } else { none }
}

// The manager's answer, if they've settled it.
pub fn Item.settled_as(self) -> Category? {
  if @kind is :settled(label) { label } else { none }
}

// The manager gives an answer, or with none takes it back.
pub fn Item.set_answer(edit self, answer: Category?) {
  @kind = match (@is_real(), answer) {
    (true, some(label)) => :settled(label)
    (true, none) => :unsettled
    (false, some(category)) => :test(category)
    (false, none) => :withdrawn
  }
}

pub fn Item.needs_votes(self, panel: Panel) -> Bool {
  @kind is :unsettled and panel.judge(@votes).status is :needs_votes
}

pub fn Item.has_vote_by(self, labeler: Str) -> Bool { @votes.any(vote => vote.labeler == labeler) }

pub fn Item.add_vote(edit self, vote: Vote) {
  require not @has_vote_by(vote.labeler)

  claim @votes == old @votes + [vote] and @kind == old @kind

  @votes.push(vote)
}
