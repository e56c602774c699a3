# Reviews

## 2027-01-07, of d05c3d8

One bug, and a small one. I found no lost data, no panic, and no way to see or change another
team's work.

### Bug: in a large team, answers take longer to save when their page has a test
- **Input.** Make a project with spam and ham, the default terms, 20 tests, 19,980 short real texts
  and 200 labelers. They take turns, one request at a time, each fetching a page and answering it
  rightly, until there's no work. Time each `POST /projects/:id/pages/:page_id/labels` on loopback,
  for full pages after the trial. That's about 1,700 with a test and 1,900 without.
- **Right answer.** The waits are alike. By rule 2 in NOTES.md, the wait for a page's answers to be
  saved doesn't say whether it has a test. test/timing.stet takes that to mean that the one with a
  test is the slower in 30% to 70% of pairs.
- **What it did.** The one with a test was the slower in 78% to 83% of pairs, in each of five runs,
  and as often among pages of the same round. The medians were about 1.2 ms and 0.95 ms, and the
  best cut-off sorts three pages in four rightly. It was 63% with 100 labelers, and 50% to 57% with
  2, 12 or 50. The wait for the page itself stayed under 60%.
- **Harm.** A labeler learns only after answering, and has to be close enough to see 0.25 ms.

### For the owner to decide
Each of these follows the rules as they're written, and could hurt a user. I saw them all. The terms
are the defaults, with two categories, unless it says otherwise.
1. **A cheat's votes can't be thrown out while they pass the tests.** Ann hands a project over and is
   added as a labeler. She gets the tests right, and says ham for all 500 real items. All are
   labeled on her one vote, and 250 are wrong, at up to 99.83. Removing her changes nothing. Should
   a manager be able to drop a labeler's votes?
2. **With few tests, confidence is too high.** Twelve labelers who err at random did 1,000 items,
   five times over. With 20 tests, 7.5% of the labels called 95% sure were wrong if the labelers
   were 80% accurate, and 9.1% if they were 75%. At 80% it was 4.8% with 40 tests, and 4.2% with
   400. Twenty is fewer than README.md advises, but nothing in the reports warns of that.
3. **Someone who never reads stays `trusted` if one category is rare.** Five labelers always say ham.
   With 2% spam in 100 tests and 1,000 items, all 20 real spams are labeled ham, at about 99. With
   10%, they take all 1,000 to `at_vote_limit`, so a good labeler who comes later is offered none.
   Should the floor look at each category, or README.md ask for balanced tests?
4. **A long trial turns right votes into wrong labels.** With `trial_tests` 100, a labeler gets 30
   tests wrong and 30 real items right. All 30 are labeled as the opposite, at 99.4.
5. **Any member can use up another's 100 projects.** Mal hands Vi 100 empty ones, and then makes 100
   more, so they can't be handed back. Vi gets 409 `too_many_projects` for a new project, and can't
   be handed a real one. She can't delete them, or see who sent them, but only pass them on.
6. **Tests can run out in an even team.** With 12 labelers who are 80% accurate, 5,000 items and 40
   tests, four met no test in their last 14 to 19 pages, out of 153.
7. **There's no quota.** One account stored 1 GB of texts in 14 seconds, which took 2.4 GB of memory.
   I didn't go on until memory was full.
8. **One project can hold up every team's writes.** It had 20,000 items, 50 categories and a
   `vote_limit` of 15, which nearly all had reached. A few were reopened, and its 200 labelers asked
   for pages at once. That took 12 to 18 s, and another team waited 6 to 9 s to create a project.
   Once it waited 20 s, and 14 requests for pages got 503. With 10 categories and the default terms,
   it waited under a second.

### What else I tried, on the built server
- 24,000 random steps in 120 projects, against a model of my own in exact fractions, with
  corrections, withdrawals, settling, removals, handovers and 45 kills. All agreed, except that one
  confidence on the half between 96.87 and 96.88 was rounded down.
- The largest project, with 200 labelers at once, for 30,000 pages, and then a restart. Uploads of
  31 MiB of escaped text, and eight large ones at once.
- Odd names, texts, terms, item ids and join codes, and guessing the code past its limit.
- Strangers and labelers on the project's routes, and repeats under a key, also after a restart.
- Ten kills while eight labelers worked, which lost no accepted vote. Data from the build at fe7738b.
  Data behind a link. A second server on the same data, and a log that was cut short, altered,
  emptied or removed, each of which is refused at startup.
- A hold that ran out in real time across a restart, and the late answer that followed.
- An export that began before a handover. It's sent to its end, without the new manager's change.

## 2027-01-07, a second look, of de86767

I looked where the review above didn't, and found no new bug. The code hasn't changed since, so its
bug and its eight questions still stand. I didn't time that bug again.

### For the owner to decide
These too follow the rules as they're written, and could hurt a user. The terms are the defaults,
with two categories.
1. **Using the same tests in a second project gives them away.** Two projects have the same 40
   tests, and 1,000 real items each, all different. In the second, a labeler answers rightly the
   texts that they saw in the first, and says ham to the rest. They stay `trusted`, with 40 out of
   40. All 1,000 are labeled on their one vote, and 500 are wrong, at 99.6. README.md doesn't warn of
   this. It does warn of labelers who compare texts, and that works as well: of 2,000 items and 40
   tests, the 39 texts that two accurate labelers both saw were all tests.
2. **A later upload goes unchecked, and no report says so.** A labeler does 40 tests and 1,000 items
   rightly. Then 1,000 more items are uploaded, and they say ham to all. They meet no test and stay
   `trusted`, and 500 labels are wrong, at 99.6. README.md asks for new tests, but the progress report
   still says `tests: 40`. Should it say when they're used up?
3. **Texts that fool everyone get confident wrong labels.** Five labelers do 2,000 items, with 200
   tests. One text in ten, tests included, fools each of them 90% of the time, and they err on 2% of
   the rest. In three runs, 9% to 10% of the labels were wrong, at 95.2 to 99.9, and only 4 to 27
   items were left unresolved.
4. **A rare category's labels are far less sure than they say.** Five labelers who are 90% accurate
   do 4,000 items, of which 5% are spam, with 400 balanced tests. In three runs, 19% to 24% of the
   spam labels were wrong, though their mean confidence was over 98. README.md names the assumptions
   behind this and the last, but not what they cost.
5. **Anyone can flood a member's list of projects, and a labeler can't leave one.** With no join
   code, 500 accounts each made 100 projects and added Vi to them, in under a minute. Her
   `GET /projects` was then 33 MB, and removing herself is 404. One account can add 65 KB.
6. **A password can't be changed or reset.** A logout ends only its own session, and another still
   worked, also after a restart. So someone who once knew a manager's password can't be shut out,
   short of handing each project to a new account. A manager who forgets theirs, or leaves without
   a handover, strands their projects.
7. **Full memory can't be freed, and `/healthz` doesn't show it.** This goes on from item 7 above.
   With `STET_MEMORY=1G`, one account filled it with 330 MB of texts. Uploads and other teams' new
   pages then got 507, and nothing can be deleted. `/healthz` stayed 200, as it did with a full disk.
   Logins, exports, corrections and the answer to a page that was out still worked, and a restart
   lost nothing.

### What else I tried, on the built server
- Misspelt, doubled and null fields, a byte order mark, bad UTF-8, lone surrogates, NULs, gzip and
  other content types. One key reused with another name, method or body, and a repeat after logout.
- Timing an answer that's refused, over and over, to find a page's tests before voting, in a team of
  200. The waits showed nothing.
- Races: adding a labeler against a handover, 400 times, and overlapping requests at the limits on
  projects, labelers and items. One labeler in six tabs. About 26,000 reports read while a test's
  answer was flipped, each of which showed one state or the other.
- A 42 MB export read slowly for 105 s while 2,000 pages were answered, and 80 stalled ones. A logout
  or a stop during an export resets the connection, so a part doesn't pass for the whole.
- The reports for 50 long categories, 200 labelers and 20,000 items. Each took 0.3 s or less, though
  the list of labelers is over 25 MB.
- Data from the builds at 80b150a, a80b7b3 and fb70318, with pages out and 11 kills during each
  upgrade. It all came through. Going back to either of the two oldest is refused, and loses nothing.
- A full disk, by a limit on file size, and 12 kills while a 100 MB log was being rewritten. Every
  accepted write was kept, and no refused one.
- A good labeler who stops reading while tests remain. After five such pages 25 labels were wrong,
  at 97.3, and within ten they were reopened.

I didn't try moving the clock, a proxy in front, or backups.
