# Notes

## Open questions
- **Should a share allow for more than two votes an item?** Here it doesn't, so rule 9 wears thin if
  items take many more. With 10 labelers, 5,000 items and 40 tests, each met 12 to 17 tests in the
  later half of their pages when items took about one vote, 4 to 11 when all took five, and mostly
  1 or 2 when all took ten. Using the votes that the project's items have taken so far would mend it.

## What must always hold
1. Nobody labels the same item twice.
2. Nothing that the service sends marks a text as a test, and no position on a page is likelier to
   hold one. A page's size can say how many it has, so a text that comes alone is a real item.
   Neither the wait for a page, nor the wait for its answers to be saved, says whether it has one.
3. Once a labeler is below the accuracy floor, none of their votes counts toward any label, and the
   items that needed those votes are offered again.
4. An item gets a label only when its weighted votes are convincing. Every other item is exported as
   unresolved.
5. An item is handed out until it's convincing or has reached the vote limit, and no longer.
6. An answer that was accepted is never lost or changed.
7. Only a project's manager sees its results or changes its items and labelers, and only its
   labelers vote. Its manager is never one of them.
8. A labeler's scorecard counts their votes on that project's tests, each once, and nothing else.
9. In a team that shares the work evenly, everyone keeps meeting tests in the later part of it.
10. While a join code is set, nobody gets an account without it. It's in no reply, log or saved data.

## Other rules
- The join code is checked before the name and the password are judged, so without it a name that's
  taken gets `bad_code` too. A `code` that isn't text is a wrong one.
- A client address may send 60 wrong or missing codes at once, and then one a minute. Past that its
  sign-ups get 429, even with the right code. A restart forgets the count.
- A manager may add any member but themselves, without asking them. To anyone else, a project's
  routes answer 404. Accounts, projects and items can't be deleted.
- A name can't have an @ after its first character, as an email address does. That's 400 `bad_name`.
  An account that already has such a name can log in and manage, but can't be added as a labeler.
- An upload is saved whole or not at all.
- Equal texts are one item, so a text that the project already has, byte for byte, keeps its id. If
  it comes with a different answer, or gains or loses one, that's 409 `answer_differs`.
- Labelers get 409 `not_ready` until the project has `trial_tests` tests.
- Up to half of a page is tests during the trial. Then each page has one, until half of the tests
  are used. After that a page has one by chance, so that the rest are spread over the labeler's
  share of the work, at nine real items to a page. Someone who has answered every test goes on
  without any. Tests are never given without real work.
- A share is found afresh for each new page, from the real items that are `needs_votes` and that the
  labeler hasn't voted on, held or not. It's twice their number, divided by the labelers at work and
  rounded up, but never more than their number. That's estimated from 200 texts picked at random.
- A labeler is at work if they've answered a page, haven't been removed and aren't below the floor.
- A page's size may say what README.md lists about its tests.
- The floor is judged on at least `trial_tests` tests, and those still to come count as right.
- Falling below the floor is final. A test's answer can't be corrected, so a wrong one counts
  against everyone who is given it.
- A label can be reopened. It follows what's now known of its voters, so a later test can reopen an
  item even if nobody falls below the floor.
- Votes count during the trial, with the weight that the tests so far give them.
- A labeler gets the same page until they answer it, even if its items have since been settled. They
  answer all of it or none. A second answer is 409 `not_current_page`.
- A request for a page ignores an `idempotency-key`. On a project's other writes, a repeat under the
  same key gets the first reply for a day, so an answer that's retried that way gets 204 again.
- A page's real items are kept from other labelers for 15 minutes. A later answer is still accepted.
  If it takes an item past the vote limit, it counts only once an earlier voter is dropped.
- A labeler who is below the floor gets 403 `below_floor`. Their votes don't use up the vote limit.
- A removed labeler's votes still count, and they still take up one of the project's 200 places. If
  they're added again, they have the same scorecard.
- An item stays `needs_votes` if every labeler has already voted on it, until another is added.
- Confidence is rounded to two places before it's compared. A tie's `best_guess` is the earlier
  category, and two chances tie if they differ by less than one part in a billion.
- A label can be one that nobody voted for, if its voters are known to confuse it that way.
