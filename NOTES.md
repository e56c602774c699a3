# Notes

## What must always hold
1. Nobody labels the same item twice.
2. Nothing that a labeler is sent marks a text as a test, or as corrected, withdrawn or settled, and
   no position on a page is likelier to hold a test. A page's size can say how many it has. Among
   pages that are dealt at the same stage of a project, neither the wait for a page nor the wait for
   its answers to be saved says whether it has one, whatever the team's size.
3. A labeler is *dropped* while they're below the accuracy floor or disqualified. None of their
   votes then counts toward any label, and the items that needed those votes are offered again. If
   they come back, nothing has been lost.
4. A real item gets a label only when its weighted votes are convincing, or its manager settles it.
   Every other one is exported as unresolved.
5. A real item is handed out until it's convincing, settled or at the vote limit, and no longer.
6. A vote that was accepted is never lost or changed, and no change by the manager adds one.
7. A project has exactly one manager at every moment. Only they see its results, change its items
   and labelers or hand it over, and a handover changes no item, vote, scorecard or label. Only its
   labelers vote. Its manager is never one of them, and nobody who hands it over is ever added.
8. A scorecard is exactly the tally of its labeler's votes against the current answers of that
   project's tests. So undoing a change, with no votes in between, puts every score and label back.
9. In a team that shares the work evenly, everyone keeps meeting tests in the later part of it.
10. A real item never becomes a test, nor a test a real item.
11. While a join code is set, nobody gets an account without it. It's in no reply, log or saved data.
12. Once a password is changed, no earlier session works, and only the new password logs in.

## Other rules

### Accounts
- The join code has to match exactly, and a `code` that isn't text is a wrong one. It's checked
  before the name and the password, so without it a name that's taken gets `bad_code` too.
- A client address may send 60 wrong or missing codes at once, and then one a minute. Past that its
  sign-ups get 429, even with the right code. A restart forgets the count.
- A name can't have an @ after its first character, as an email address does. That's 400 `bad_name`.
  An account that already has such a name can log in and manage, but can't be added as a labeler or
  be handed a project, even one that it gave away.
- In a change of password, a wrong `password` is 403 `bad_password`, and a `new_password` that
  couldn't sign up is 400. It may be the same as the old one, and still ends the member's sessions.
  A change that's repeated gets 401, even under the same key, so if its reply is lost, log in again.

### Projects
- A project's routes answer 404 to anyone that they aren't for, including a removed labeler.
- A request for a page ignores an `idempotency-key`. On a project's other writes, a repeat under the
  same key gets the first reply for a day, and nothing is done again. That's so even for a manager
  who has since handed the project over.
- A handover is checked for its caller, the name, that member's 100 projects (409
  `too_many_projects`), and last whether they label for this one, as a dropped labeler still does.
- A removed labeler who is made the manager stays in the list of labelers. If they were
  disqualified, they stay so until they undo it, as any manager can.
- A former manager can be handed the project back, and can label for other projects.
- An export or a list of tests that began before a handover is sent to its end.

### Items
- An upload is saved whole or not at all, and so is a change to an answer with its rescoring.
- Equal texts are one item, so a text that the project already has, byte for byte, keeps its id. A
  test has to come with its current answer, and a real item with none, even if it's settled.
  Anything else is 409 `answer_differs`, as a withdrawn test always is.
- A change to an answer is checked for its caller, then its item, and then its body, so 404 comes
  before 400. A body that's empty or isn't JSON is 400 with no `field`.
- The list of tests counts everyone's votes, even if they're removed or dropped.
- A withdrawn test is listed with a null `answer`, and isn't counted in scheduling tests. A vote on
  it, from a page that was already out, is kept, and is scored if the test is restored.
- A settled item's `best_guess` and `votes` still follow its votes. Only the manager can reopen it.

### Pages
- A labeler gets the same page until they answer it, whatever has since become of its items or of
  the project's tests. They answer all of it or none, and it's scored by the tests' answers as they
  then stand. A second answer is 409 `not_current_page`.
- A page's real items are kept from other labelers for 15 minutes. A later answer is still accepted.
  If it takes an item past the vote limit, it counts only once an earlier voter is dropped.
- After the trial each page has one test, until its labeler has answered half of them. Then a page
  has one by chance, so that the rest are spread over the labeler's share of the work, at nine real
  items to a page. Tests are never given without real work.
- A share is found afresh for each new page, from the real items that are `needs_votes` and that the
  labeler hasn't voted on, held or not. It's twice their number, divided by the labelers at work and
  rounded up, but never more than their number. That's estimated from 200 texts picked at random.
- A test on a page that's still out is among its labeler's `tests_left`.

### Labelers and votes
- A labeler's scorecard follows the tests' answers even while they're removed or dropped. Unless
  they're disqualified, their standing follows its totals alone.
- A dropped labeler's votes don't use up the vote limit, and their page keeps nothing from others.
  If they come back it's still their page, and it holds its items for the rest of its 15 minutes.
- A removed labeler takes up one of the project's 200 places. If they're added again, they have the
  same scorecard.
- Votes count in the order that they were cast. They count during the trial too, with the weight
  that the tests so far give them.
- A label follows what's now known of its voters, so a later test can reopen an item even if nobody
  is dropped.
- An item stays `needs_votes` if every labeler has already voted on it, until another is added.
- Confidence is rounded to two places before it's compared. A tie's `best_guess` is the earlier
  category, and two chances tie if they differ by less than one part in a billion.
- A label can be one that nobody voted for, if its voters are known to confuse it that way.
