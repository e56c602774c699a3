// Proves what a labeler's two routes give away about the tests. Nothing calls this code.
//
// Each proof makes one request in two worlds. Their tables of items may differ in any way: in which
// items are tests, in their answers and in their votes. So may the labeler's own scores, and
// whether they're disqualified. Refusals are compared too.
import error
import server/http { Response }
import ./answers { Answers }
import ./dealing
import ./pages { Fresh }
import ./scorecard { Scorecard }
import ./state { State }

type Outcome = replied(Response) | refused(error.Error)

pub data Scores { card: Scorecard, real_votes: Size, is_disqualified: Bool }

// Makes `other` a copy of `one`, except for its items and this labeler's scores.
fn copy_all_but_secrets(edit other: State, one: State, user_id: Str, id: Str, scores: Scores) {
  other.projects = copy one.projects
  other.labelers = copy one.labelers
  other.texts = copy one.texts
  _ = other.labelers.update((id, user_id), labeler => {
    labeler.card = scores.card
    labeler.real_votes = scores.real_votes
    labeler.is_disqualified = scores.is_disqualified
  })
}

fn answer(edit state: State, user_id: Str, id: Str, page_id: Str, sent: Answers) -> Outcome {
  response = answers.take_answers(edit state, user_id, id, page_id, sent) catch refusal {
    return :refused(refusal)
  }

  :replied(response)
}

fn ask(edit state: State, user_id: Str, id: Str, fresh: Fresh) -> Outcome {
  response = pages.give_page(edit state, user_id, id, fresh) catch refusal {
    return :refused(refusal)
  }

  :replied(response)
}

// The reply to a labeler's answers doesn't depend on the items at all. Of their scores, it shows
// only whether they were already dropped, and not why.
pub fn answering_reveals_nothing(
  edit one: State,
  edit other: State,
  other_scores: Scores,
  user_id: Str,
  id: Str,
  page_id: Str,
  sent: Answers,
) -> ProofOnly<Bool> fails nothing {
  claim result

  copy_all_but_secrets(edit other, one, user_id, id, other_scores)
  if one.may_vote(user_id, id) != other.may_vote(user_id, id) { return proof_only(true) }

  in_one = answer(edit one, user_id, id, page_id, sent)
  in_other = answer(edit other, user_id, id, page_id, sent)
  proof_only(identical(in_one, in_other))
}

// If both worlds have as many tests, agree on whether the labeler is dropped, and leave them with a
// page of the same items or with none, the replies are the same. So a reply says which texts were
// dealt, and nothing more about them or about earlier answers.
pub fn a_page_marks_no_test(
  edit one: State,
  edit other: State,
  other_scores: Scores,
  user_id: Str,
  id: Str,
  fresh: Fresh,
) -> ProofOnly<Bool> fails nothing {
  claim result

  copy_all_but_secrets(edit other, one, user_id, id, other_scores)
  if one.may_vote(user_id, id) != other.may_vote(user_id, id) { return proof_only(true) }
  if one.items.count_by(it => it.tests, id) != other.items.count_by(it => it.tests, id) {
    return proof_only(true)
  }

  in_one = ask(edit one, user_id, id, fresh)
  in_other = ask(edit other, user_id, id, fresh)
  if one.labelers.get((id, user_id))?.page?.numbers
      != other.labelers.get((id, user_id))?.page?.numbers {
    return proof_only(true)
  }

  prove (in_one is :refused(_)) == (in_other is :refused(_))
  proof_only(identical(in_one, in_other))
}

// If both worlds deal the same texts, those are in the same order. So no position says anything
// about the tests.
pub fn order_marks_no_test(
  edit one: State,
  edit other: State,
  other_scores: Scores,
  user_id: Str,
  id: Str,
  fresh: Fresh,
) -> ProofOnly<Bool> fails nothing {
  claim result

  copy_all_but_secrets(edit other, one, user_id, id, other_scores)
  _ = ask(edit one, user_id, id, fresh)
  _ = ask(edit other, user_id, id, fresh)
  some(in_one) = one.labelers.get((id, user_id))?.page else return proof_only(true)
  some(in_other) = other.labelers.get((id, user_id))?.page else return proof_only(true)
  proof dealing.mixes_alike(in_one.numbers, in_other.numbers, fresh.order_seed)
  proof_only(
    not is_permutation(in_one.numbers, in_other.numbers) or in_one.numbers == in_other.numbers
  )
}
