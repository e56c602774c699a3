# Reviews

## 2027-01-07, of d05c3d8

One bug, and a small one. I found no lost data, no panic, and no way to see or change another
team's work.

### Bug: in a large team, answers take longer to save when their page has a test
- **Input.** Make a project with spam and ham, the default terms, 20 tests, 19,980 short real texts
  and 200 labelers. They take turns, one request at a time, each fetching a page and answering it
  rightly, until there's no work. Time each `POST /projects/:id/pages/:page_id/labels` on loopback,
  for full pages after the trial. That's about 1,700 with a test and 1,900 without.
- **Right answer.** The waits are alike. By rule 2 in NOTES.md, the wait for a page's answers to be
  saved doesn't say whether it has a test. test/timing.stet takes that to mean that the one with a
  test is the slower in 30% to 70% of pairs.
- **What it did.** The one with a test was the slower in 78% to 83% of pairs, in each of five runs,
  and as often among pages of the same round. The medians were about 1.2 ms and 0.95 ms, and the
  best cut-off sorts three pages in four rightly. It was 63% with 100 labelers, and 50% to 57% with
  2, 12 or 50. The wait for the page itself stayed under 60%.
- **Harm.** A labeler learns only after answering, and has to be close enough to see 0.25 ms.

### For the owner to decide
Each of these follows the rules as they're written, and could hurt a user. I saw them all. The terms
are the defaults, with two categories, unless it says otherwise.
1. **A cheat's votes can't be thrown out while they pass the tests.** Ann hands a project over and is
   added as a labeler. She gets the tests right, and says ham for all 500 real items. All are
   labeled on her one vote, and 250 are wrong, at up to 99.83. Removing her changes nothing. Should
   a manager be able to drop a labeler's votes?
2. **With few tests, confidence is too high.** Twelve labelers who err at random did 1,000 items,
   five times over. With 20 tests, 7.5% of the labels called 95% sure were wrong if the labelers
   were 80% accurate, and 9.1% if they were 75%. At 80% it was 4.8% with 40 tests, and 4.2% with
   400. Twenty is fewer than README.md advises, but nothing in the reports warns of that.
3. **Someone who never reads stays `trusted` if one category is rare.** Five labelers always say ham.
   With 2% spam in 100 tests and 1,000 items, all 20 real spams are labeled ham, at about 99. With
   10%, they take all 1,000 to `at_vote_limit`, so a good labeler who comes later is offered none.
   Should the floor look at each category, or README.md ask for balanced tests?
4. **A long trial turns right votes into wrong labels.** With `trial_tests` 100, a labeler gets 30
   tests wrong and 30 real items right. All 30 are labeled as the opposite, at 99.4.
5. **Any member can use up another's 100 projects.** Mal hands Vi 100 empty ones, and then makes 100
   more, so they can't be handed back. Vi gets 409 `too_many_projects` for a new project, and can't
   be handed a real one. She can't delete them, or see who sent them, but only pass them on.
6. **Tests can run out in an even team.** With 12 labelers who are 80% accurate, 5,000 items and 40
   tests, four met no test in their last 14 to 19 pages, out of 153.
7. **There's no quota.** One account stored 1 GB of texts in 14 seconds, which took 2.4 GB of memory.
   I didn't go on until memory was full.
8. **One project can hold up every team's writes.** It had 20,000 items, 50 categories and a
   `vote_limit` of 15, which nearly all had reached. A few were reopened, and its 200 labelers asked
   for pages at once. That took 12 to 18 s, and another team waited 6 to 9 s to create a project.
   Once it waited 20 s, and 14 requests for pages got 503. With 10 categories and the default terms,
   it waited under a second.

### What else I tried, on the built server
- 24,000 random steps in 120 projects, against a model of my own in exact fractions, with
  corrections, withdrawals, settling, removals, handovers and 45 kills. All agreed, except that one
  confidence on the half between 96.87 and 96.88 was rounded down.
- The largest project, with 200 labelers at once, for 30,000 pages, and then a restart. Uploads of
  31 MiB of escaped text, and eight large ones at once.
- Odd names, texts, terms, item ids and join codes, and guessing the code past its limit.
- Strangers and labelers on the project's routes, and repeats under a key, also after a restart.
- Ten kills while eight labelers worked, which lost no accepted vote. Data from the build at fe7738b.
  Data behind a link. A second server on the same data, and a log that was cut short, altered,
  emptied or removed, each of which is refused at startup.
- A hold that ran out in real time across a restart, and the late answer that followed.
- An export that began before a handover. It's sent to its end, without the new manager's change.
