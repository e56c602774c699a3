# Notes

## Open questions
- **Should a member be able to end their other sessions without changing their password?** All of
  their sessions share one limit on guesses, so a thief who holds one can keep guessing, and the
  owner's own change then gets 429. For now there's no other way to end a thief's session.
- **Should the wait for a page be padded too?** By rule 2 it doesn't say whether the page has a
  test. But late in a project a page is slower to find, and also likelier to have one. Over a whole
  project with 200 labelers and 20 tests, the page with a test was the slower in 43% to 73% of
  pairs, and mostly in 45% to 60% within one round. For now only answers are padded.

## What must always hold
1. Nobody labels the same item twice.
2. Nothing that the service sends marks a text as a test, and no position on a page is likelier to
   hold one. A page's size can say how many it has, so a text that comes alone is a real item.
   Neither the wait for a page, nor the wait for its answers to be saved, says whether it has one,
   whatever the team's size.
3. While a labeler is below the accuracy floor or disqualified, none of their votes counts toward
   any label, and the items that needed those votes are offered again. Undoing it loses nothing.
4. A real item gets a label only when its weighted votes are convincing, or its manager settles it.
   Every other one is exported as unresolved.
5. A real item is handed out until it's convincing, settled or at the vote limit, and no longer.
6. A vote that was accepted is never lost or changed, and no change by the manager adds one.
7. Only a project's manager sees its results or changes its items and labelers, and only its
   labelers vote. Its manager is never one of them.
8. A scorecard is exactly the tally of its labeler's votes against the current answers of that
   project's tests. So undoing a change, with no votes in between, puts every score and label back.
9. In a team that shares the work evenly, everyone keeps meeting tests in the later part of it.
10. While a join code is set, nobody gets an account without it. It's in no reply, log or saved data.
11. Nothing that a labeler is sent says which text was corrected, withdrawn or settled.
12. A real item never becomes a test, nor a test a real item.
13. A project has exactly one manager at every moment, and only they can hand it over.
14. A handover changes no item, vote, scorecard or label.
15. Nobody who hands a project over is ever added as its labeler.
16. Once a password is changed, no earlier session works, and only the new password logs in.

## Other rules
- The join code is checked before the name and the password are judged, so without it a name that's
  taken gets `bad_code` too. A `code` that isn't text is a wrong one.
- A client address may send 60 wrong or missing codes at once, and then one a minute. Past that its
  sign-ups get 429, even with the right code. A restart forgets the count.
- A new password may be the same as the old one, and still ends the member's sessions. A change
  that's repeated gets 401, even under the same key, so if its reply is lost, log in again.
- A manager may add any member who hasn't managed the project, without asking them. To anyone else,
  a project's routes answer 404. Accounts, projects and items can't be deleted.
- A name can't have an @ after its first character, as an email address does. That's 400 `bad_name`.
  An account that already has such a name can log in and manage, but can't be added as a labeler or
  be handed a project, even one that it gave away.
- A handover is checked for its caller, the name, that member's 100 projects, and last whether they
  label for this one. A labeler who is below the floor or disqualified is still a labeler.
- A removed labeler can be made the manager. Their votes still count, and they stay in the list of
  labelers, but they can never be added again. If they were disqualified, they stay so until they
  undo it, as any manager can.
- An export or a list of tests that began before a handover is still sent to its end.
- An upload is saved whole or not at all, and so is a change to an answer with its rescoring.
- Equal texts are one item, so a text that the project already has, byte for byte, keeps its id. A
  test has to come with its current answer, and a real item with none, even if it's settled.
  Anything else is 409 `answer_differs`, as a withdrawn test always is.
- A change to an answer is checked for its caller, then its item, and then its body, so 404 comes
  before 400. A body that's empty or isn't JSON is 400 with no `field`.
- A withdrawn test goes on no new page, is scored for nobody and isn't counted in scheduling tests.
  A vote on it, from a page that was already out, is kept, and is scored if the test is restored.
- A request for a new page gets 409 `not_ready` while the project has fewer than `trial_tests` tests
  that aren't withdrawn. A page that's already out can still be fetched and answered.
- Up to half of a page is tests during the trial. Then each page has one, until half of the tests
  are used. After that a page has one by chance, so that the rest are spread over the labeler's
  share of the work, at nine real items to a page. Someone who has answered every test goes on
  without any. Tests are never given without real work.
- A share is found afresh for each new page, from the real items that are `needs_votes` and that the
  labeler hasn't voted on, held or not. It's twice their number, divided by the labelers at work and
  rounded up, but never more than their number. That's estimated from 200 texts picked at random.
- A share allows for two votes an item, however many the project's items really take.
- A labeler is at work if they've answered a page, haven't been removed and aren't below the floor.
- A test on a page that's still out is among its labeler's `tests_left`.
- A page's size may say what README.md lists about its tests.
- The floor is judged on at least `trial_tests` tests, and those still to come count as right.
- Standing follows a scorecard's totals alone, so a change to a test can put a labeler below the
  floor, bring them back, or put them on trial again. Votes count in the order that they were cast.
- A label can be reopened. It follows what's now known of its voters, so a later test can reopen an
  item even if nobody falls below the floor. Only the manager can reopen one that they settled.
- Votes count during the trial, with the weight that the tests so far give them.
- A labeler gets the same page until they answer it, whatever has since become of its items. They
  answer all of it or none, and it's scored by the tests' answers as they then stand. A second
  answer is 409 `not_current_page`.
- A request for a page ignores an `idempotency-key`. On a project's other writes, a repeat under the
  same key gets the first reply for a day, so an answer that's retried that way gets 204 again.
  That's so even for a manager who has since handed the project over, and nothing is done again.
- A page's real items are kept from other labelers for 15 minutes. A later answer is still accepted.
  If it takes an item past the vote limit, it counts only once an earlier voter is dropped.
- A labeler who is below the floor gets 403 `below_floor`. Their votes don't use up the vote limit,
  and their page keeps nothing from others. If they come back it's still their page, and it holds
  its items for whatever is left of its 15 minutes.
- All that's said here of being below the floor goes for being disqualified too. A labeler is sent
  the same refusal for both.
- A removed labeler's votes still count, and they still take up one of the project's 200 places. If
  they're added again, they have the same scorecard.
- An item stays `needs_votes` if every labeler has already voted on it, until another is added.
- Confidence is rounded to two places before it's compared. A tie's `best_guess` is the earlier
  category, and two chances tie if they differ by less than one part in a billion.
- A label can be one that nobody voted for, if its voters are known to confuse it that way.
