# Labels with hidden checks

This is an HTTP service for a team that has thousands of short texts to sort into categories. A
manager uploads the texts, along with some *tests*, whose answers are known. The service hides those
in each labeler's work, learns which categories each person confuses, and weighs their votes to
match. It offers each real item until one answer is convincing, or a vote limit is reached.

## Labeling some texts

Build the server and start it:

    stet build
    tmp/main

It listens on http://127.0.0.1:8080 and keeps its data in data/. `HOST`, `PORT` and `DATA` change
those. Then run this in another shell, which needs curl and Python:

```sh
url=http://127.0.0.1:8080
field() { python3 -c "import json, sys; print(json.load(sys.stdin)['$1'])"; }
sign_up() { curl -s $url/join --json "{\"name\": \"$1\", \"password\": \"a long password\"}" | field token; }
ann="Authorization: Bearer $(sign_up ann)"
bo="Authorization: Bearer $(sign_up bo)"

# Ann makes a project, uploads a text and a test, and adds Bo.
project=$url/projects/$(curl -s -H "$ann" $url/projects --json '{"name": "Mail",
  "categories": ["spam", "ham"], "terms": {"trial_tests": 1, "min_confidence": 65}}' | field id)
curl -s -o /dev/null -H "$ann" $project/items --json '{"items": [{"text": "Cheap watches"},
  {"text": "You have won", "answer": "spam"}]}'
curl -s -H "$ann" -X PUT $project/labelers/bo

# Bo labels a page, and Ann exports the result.
page=$(curl -s -H "$bo" -X POST $project/pages | field id)
curl -s -H "$bo" $project/pages/$page/labels --json '{"labels": ["spam", "spam"]}'
curl -s -H "$ann" $project/export
```

It prints the export:

```json
{"labeled":[{"id":0,"text":"Cheap watches","status":"labeled","label":"spam","best_guess":"spam","confidence":68.75,"votes":1}],"unresolved":[]}
```

## Routes and terms

| Route | Who | What it does |
|-|-|-|
| `POST /join` | anyone | Takes `{name, password}`, with the join `code` if there is one, and returns a `token` |
| `POST /login` | anyone | Takes `{name, password}`, and returns a `token`. `POST /logout` ends it |
| `POST /password` | a member | Takes `{password, new_password}`, ends all of their sessions, and returns a new `token` |
| `GET /projects` | a member | Lists the projects that they're `managing` and `labeling` |
| `POST /projects` | a member | Takes `{name, categories, terms}`, and makes them its manager |
| `POST /projects/:id/items` | manager | Takes `{items: [{text, answer}]}`, and returns their `ids`. An item with an `answer` is a test |
| `PUT`, `DELETE /projects/:id/labelers/:name` | manager | Adds or removes a labeler |
| `POST /projects/:id/pages` | labeler | Returns `{id, categories, texts}`, with up to 10 texts, or 204 if there's no work just now |
| `POST /projects/:id/pages/:page_id/labels` | labeler | Takes `{labels}`, one for each text, in order |
| `GET /projects/:id/export` | manager | Lists the `labeled` and `unresolved` items, without the tests |
| `GET /projects/:id` | manager | Gives the terms, how many texts are `tests`, are `withdrawn` or have each status, and how many labelers are `out_of_tests` |
| `GET /projects/:id/labelers` | manager | Lists each one's `standing`, `tests`, `mistakes`, `tests_left` and `confusions` |
| `GET /projects/:id/tests` | manager | Lists each test's `answer`, `votes`, `mistakes` and what was `said`, with the most mistakes first |
| `PUT /projects/:id/items/:item_id/answer` | manager | Takes `{answer}`, and corrects or restores a test, or settles a real item |
| `DELETE /projects/:id/items/:item_id/answer` | manager | Withdraws a test, or hands a settled item back to its votes |
| `DELETE`, `PUT /projects/:id/labelers/:name/votes` | manager | Disqualifies a labeler, or undoes that |
| `PUT /projects/:id/manager/:name` | manager | Hands the project to that member |

An error is `{error, message}`, with a `field` if one is at fault. NOTES.md has the finer rules.

A project has up to 50 categories, 200 labelers, and 20,000 texts of 2,000 bytes each. One upload
takes up to 10,000 texts in 32 MiB, and a manager may have 100 projects. Each term is optional:

| Term | Default | Range | Meaning |
|-|-|-|-|
| `min_confidence` | 95 | 51 to 99 | The percentage at which an answer is convincing |
| `vote_limit` | 5 | 1 to 15 | The most votes that count for one item |
| `accuracy_floor` | 70 | 0 to 100 | The percentage of tests that a labeler has to get right |
| `trial_tests` | 10 | 1 to 100 | The fewest tests on which that's judged |

## Choosing tests

- **Upload at least 2 × (`trial_tests` + the pages that one labeler will do),** so that every page
  has one. With fewer than `trial_tests` in use, a request for a new page gets 409 `not_ready`.
- **Balance them among the categories.** If one is rare, someone who always gives the common one
  stays `trusted`.
- **Make them read like the real texts, and new for each project.** A test that reads differently
  can be spotted, and one that's used again in a second project is given away.
- **Keep the trial short,** since the tests that are still to come count as right. With
  `trial_tests` at 100, someone with 30 wrong out of 30 still counts. With two categories their
  votes alone then label items, as the opposite of what they said.
- **Watch `out_of_tests`, and upload more when it isn't 0.** It counts the labelers at work who have
  voted on every test in use, and so go on untested. Someone is at work if they've answered a page,
  and aren't removed, disqualified or below the floor.

Once a labeler has seen half of the tests, the rest are spread over their share of the work. That's
only a forecast, so tests run out early for someone who does much more than their share, or if items
take many more than two votes. Work that's uploaded or reopened later needs new tests. Remove a
labeler who has stopped, or they still count as sharing the work.

## How an item is decided

With k categories, a labeler's accuracy is taken as a = (right + 2/k) / (tests + 2). Their chance of
saying S of an item that's really T is (the times they did + 4e) / (their tests of T + 4), where e
is a if S is T, and otherwise (1 − a) / (k − 1).

An item's votes are combined by Bayes' rule, and its `confidence` is the percentage chance of the
likeliest category. It's `labeled` if that reaches `min_confidence`. Otherwise it's unresolved, as
`needs_votes` while it's still on offer, and then as `at_vote_limit`.

A labeler who is below the floor or disqualified is *dropped*. They get 403 `below_floor`, and their
items are decided again without their votes.

**The confidence is an estimate, and can be too high.** It assumes that the tests measure people
well, that categories are equally common, and that labelers err independently. Simulated teams, with
two categories and the default terms, showed the cost when they don't:
- With few tests, 7.5% of the labels called 95% sure were wrong. That was with 20 tests and labelers
  who were 80% accurate. It was 9.1% if they were 75% accurate, and at 80% it fell to 4.8% with 40.
- For a rare category, with 5% of the items, 19% to 24% of its labels were wrong, though their mean
  confidence was over 98.
- When one text in ten fooled nearly everyone, 9% to 10% of all labels were wrong, at 95.2 to 99.9.

## Managing a project

**Correct a test** whose answer is wrong, since it counts against those who got it right. It will be
near the top of the list of tests. If it has no clear answer, withdraw it, and it's scored for
nobody. Either way its voters are rescored at once, so they may fall below the floor, come back or
be on trial again, and the labels follow. No vote is lost, and a change can be undone.

**Settle a real item** to decide it yourself, whatever its votes. It's exported among the `labeled`,
with the status `settled`, your `label` and a null `confidence`.

**Remove a labeler** to stop their work. Their votes still count, so to throw those out, as for
someone who passes the tests and guesses the rest, **disqualify them.** Their `standing` is then
`disqualified`. That works on a removed labeler too, and removing them, adding them again or handing
the project over doesn't undo it.

**Hand the project over,** and the new manager has it at once. You get 404 from then on, so only
they can undo it. A manager sees the tests' answers, so naming a labeler is 409 `is_labeler` until
you remove them, and adding a former manager as a labeler is 409 `was_manager`. Handovers made
before that rule weren't recorded, so those managers can still be added, or may be labelers already.
Nor can the service tell if one comes back under another name. Disqualify them if you doubt them.

## Running a server

**Set `JOIN_CODE` whenever someone that you don't trust can reach it.** A sign-up then needs that
`code`, or gets 403 `bad_code`. Choose one that's long and random, since guesses are limited only
for each client address. Logging in never needs it, and if it's empty, the server doesn't start.
Give it only to people you trust, because members can get in each other's way:
- There's no quota, and one account can hold 4 GB of texts. When memory is full, every team's
  writes can get 507. Accounts, projects and items can't be deleted, so it can't be freed, and
  `/healthz` doesn't show it.
- A very large, busy project can hold up other teams' writes for seconds.
- Nobody is asked before they're handed a project or added to one. So a member can fill another's
  100 projects, or their list of projects, and a labeler can't leave one.

To shut out someone who knows your password, change it. A member's sessions share ten wrong guesses,
and then one every 30 s, and past that even the right one gets 429. So someone with a stolen session
can use them up, and hold off the change. **A forgotten password can't be reset,** and its projects
are then stranded.

An older build won't start on data that it can't keep, such as a disqualification or a recorded
handover.

## What a labeler can learn about the tests

No text is marked as a test, and a page's order is random. But a labeler has these clues:
- **A page's size.** Tests are never more than half of a page, so a page of one text is a real item.
  During the trial they're half, or as many as the trial still needs if that's fewer, and after it a
  page has at most one. A page of fewer than 10 has all of the real work that's free for its
  labeler, so if they know how much that is, they know how many tests it has.
- **Refusals.** `not_ready` says that the project has too few tests. `below_floor` says that they
  got a test wrong on their last page, or that the manager changed one or disqualified them. If
  either starts or stops between pages, they can guess that a test was changed, but not which.
- **Each other.** Labelers who compare their texts can find the tests.
- **Waits.** In a large team a vote on a test takes a little longer to save, so answers are
  acknowledged after a random 3 to 7 ms. If a save takes over 3 ms, that only blurs the difference.
  Other replies aren't delayed, so someone close to the server might time a second request during
  the save. Late in a project, a page can be both slower to find and likelier to have a test.

## What's proved

`stet prove` checks these. They're about calls that return, and take the store's and the libraries'
own code on trust.

**Stored data.** These hold whichever route makes a change, and are also checked as it's saved:
- A vote is never changed or removed. It's added only by its own labeler, for an item on their page,
  while they're in the project and not dropped.
- A new page has nothing twice, and nothing that its labeler has voted on. It stays theirs until
  they've voted on all of it.
- A labeler's scorecard is always the tally of their votes against the current answers of the tests
  in use, and their count of votes on real items is exact.
- A project has one manager, who created it or was handed it by the one before. Only they add texts,
  change answers, and add, remove, disqualify or reinstate labelers.
- Disqualifying or reinstating a labeler changes nothing else of theirs, and a handover changes no
  text, item, vote, scorecard or page.
- A manager is never added as their project's labeler, even after a handover, and a labeler is made
  its manager only once they're removed.
- Texts and terms never change, and a real item never becomes a test, nor a test a real item. Each
  new item has a text, and leaves no gap in the numbers.

No item has two votes from one labeler, which is checked each time that a vote is added.

**Verdicts.** That the best guess and its confidence are right is only tested, but:
- After the trial, a labeler is below the floor exactly when their accuracy is. During it, nobody is
  while their accuracy is at the floor or above.
- Each verdict is what it would be had the dropped labelers never voted. Its `votes` is the number
  of other voters, up to the limit, and it's `labeled` exactly when its confidence is high enough.
- The export and the progress report start from every real item, and from no test. A settled item's
  label is the manager's, with no confidence. Any other has a label only if it's `labeled`, and that
  is its best guess.

**Choosing a page.** These take the counts of tests, work and labelers as given:
- A settled item or a withdrawn test is never chosen. A real item is chosen only while it needs
  votes and nobody holds it, and someone who is removed or dropped holds nothing.
- A free item that needs the labeler's vote counts as work for them, and is left off their page only
  if it's full.
- A labeler is due up to five tests a page during the trial, and then at most one. They're due one
  on every page until they've answered half of the tests, and their share follows NOTES.md.
- A page gets the tests that are due, unless they'd be over half of it, or there are no more.

**Answers** are accepted exactly when a labeler who may vote names their own page, and a category
for each of its items. Each is saved as their vote on the item in that position.

**A handover** is accepted exactly when the manager names themselves, or a member who doesn't label
for the project and has fewer than 100 others. That member is then the manager, no other project
changes, and nobody is taken past 100.

**Secrecy.** Neither a page nor the reply to its answers marks a text as a test, or as corrected,
withdrawn or settled. The proofs in src/secrecy.stet include refusals, and say that:
- The reply to answers doesn't depend on the items. Of the labeler's scores, it shows only whether
  they were already dropped, and not why.
- The reply to a request for a page depends on the items and those scores only through which texts
  were dealt, how many tests the project has, and whether they may still vote.
- A page's order takes no account of which texts are tests.

They don't cover **which texts are dealt, or how long a reply takes,** nor the handlers around
`give_page` and `take_answers`, the first look for work, or any other route.

## What's only tested

`stet test --scripts` checks the rest:
- Best guesses and confidence agree with exact arithmetic, ties included. With simulated labelers
  who have each answered 60 tests, labels called 95% sure are right at least that often.
- The whole server agrees with a plain model while answers, labelers and managers change. That
  covers which votes count and by whose scorecard, which texts a labeler gets and in what order
  their labels apply, the 15-minute holds, all of the reports, and that a request changes just the
  item, labeler or manager that it names.
- A test is equally likely in each position. The chance of a later one follows the labeler's share,
  and tests keep coming to the end, for one labeler and in teams of up to 12.
- A labeler above the floor is sent the same bytes whether they got a test right or wrong. In a
  project that fits on one page, that's so whichever texts are tests, or were changed.
- Dealing a page looks at the same items however many tests it gets. The built server deals and
  saves a page about as quickly with a test as without, for teams of 1 and 200, though that timing
  would miss a slight difference. In a simulation, only the part of a save past 3 ms shows.
- Only the exact join code makes an account, and it's in no reply, log or saved data. It's proved
  just that `POST /join` makes that check first. A new password ends every earlier session and the
  old password, even in a race or a crash. Guesses at both are limited.
- Only the manager sees results, and teams are kept apart. Any name that can sign up can be added to
  a project, or handed one. An upload has to agree with an item's current answer.
- Accepted answers, uploads, corrections and handovers survive crashes and disk faults. A team can
  work at once while its tests are changed, and a handover that's raced or repeated is made once.
- The limits hold, and no request without a body stores more than a short row or two. The largest
  project runs through the built server, where a manager's change takes under a second.
