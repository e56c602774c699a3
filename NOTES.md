# Notes

## Open questions
- **When is someone below the floor?** Taken literally, one slip on a first test item is 0%. So a
  labeler is judged on at least `trial_tests` of them, and those still to come count as right.
- **Can a labeler come back from below the floor?** Here they can't. Nor can a manager correct a
  test item's answer, so a wrong one counts against everyone who has been given it.
- **Are two equal texts one item?** Here they are, or a labeler could be shown the same text twice,
  and a repeat would give a test item away.
- **Is a label ever final?** Here it isn't. It follows what's now known of its voters, so a later
  test can reopen an item even if nobody falls below the floor.

## What must always hold
1. Nobody labels the same item twice.
2. A labeler can't tell a test item from a real one by anything that the service sends.
3. Once a labeler is below the accuracy floor, none of their votes counts toward any label, and the
   items that needed those votes are offered again.
4. An item gets a label only when its weighted votes are convincing. Every other item is exported as
   unresolved.
5. An item is handed out until it's convincing or has reached the vote limit, and no longer.
6. An answer that was accepted is never lost or changed.
7. Only a project's manager sees its results or changes its items and labelers, and only its
   labelers vote.
