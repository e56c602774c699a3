# Labels with hidden checks

An HTTP service for sorting short texts into categories. It measures each labeler on hidden test
items, learns which categories they confuse, and collects more opinions only where the weighted
answers remain uncertain.

## Running it

    stet build
    tmp/main

It listens on http://127.0.0.1:8080 and keeps its data in data/. `HOST`, `PORT` and `DATA` change
those. In another shell:

```sh
url=http://127.0.0.1:8080
field() { python3 -c "import json, sys; print(json.load(sys.stdin)['$1'])"; }
sign_up() { curl -s $url/join --json "{\"name\": \"$1\", \"password\": \"a long password\"}" | field token; }
ann="Authorization: Bearer $(sign_up ann)"
bo="Authorization: Bearer $(sign_up bo)"

# Ann makes a project, uploads a text and a test, and adds Bo.
project=$url/projects/$(curl -s -H "$ann" $url/projects --json '{"name": "Mail",
  "categories": ["spam", "ham"], "terms": {"trial_tests": 1, "min_confidence": 65}}' | field id)
curl -s -H "$ann" $project/items --json '{"items": [{"text": "Cheap watches"},
  {"text": "You have won", "answer": "spam"}]}'
curl -s -H "$ann" -X PUT $project/labelers/bo

# Bo labels a page, and Ann exports the result.
page=$(curl -s -H "$bo" -X POST $project/pages | field id)
curl -s -H "$bo" $project/pages/$page/labels --json '{"labels": ["spam", "spam"]}'
curl -s -H "$ann" $project/export
```

```json
{"labeled":[{"id":0,"text":"Cheap watches","status":"labeled","label":"spam","best_guess":"spam","confidence":68.75,"votes":1}],"unresolved":[]}
```

**Set `JOIN_CODE` whenever someone that you don't trust can reach the server.** Without it anyone may
sign up, and **members have no quota:** one account can hold 4 GB of texts, and when memory is full
every team's writes get 507. With it, a sign-up needs a `code` that equals it exactly, or gets 403
`bad_code`. Choose one that's long and random, since guesses are limited only for each client
address. Logging in never needs it, so setting or changing it leaves existing accounts as they are.
If it's set but empty, the server doesn't start.

To shut out someone who knows your password, change it with `POST /password`. A wrong `password` is
403 `bad_password`, and a `new_password` that couldn't sign up is 400. A member gets ten wrong
guesses and then one every 30 s, and past that even the right one gets 429. **A forgotten password
can't be reset,** and its projects are then stranded.

## Routes

| Route | Who | What it does |
|-|-|-|
| `POST /join` | anyone | Takes `{name, password}`, with the `code` if there is one, and returns a `token` |
| `POST /login` | anyone | Takes `{name, password}`, and returns a `token`. `POST /logout` ends it |
| `POST /password` | a member | Takes `{password, new_password}`, ends all of their sessions, and returns a new `token` |
| `GET /projects` | a member | Lists the projects that they're `managing` and `labeling` |
| `POST /projects` | a member | Takes `{name, categories, terms}`, and makes them its manager |
| `PUT /projects/:id/manager/:name` | manager | Hands the project to that member |
| `POST /projects/:id/items` | manager | Takes `{items: [{text, answer}]}`, and returns their `ids`. An item with an `answer` is a test |
| `GET /projects/:id/tests` | manager | Each test's `answer`, `votes`, `mistakes` and what was `said`, with the most mistakes first |
| `PUT /projects/:id/items/:item_id/answer` | manager | Takes `{answer}`. Corrects or restores a test, or settles a real item |
| `DELETE /projects/:id/items/:item_id/answer` | manager | Withdraws a test, or hands a settled item back to its votes |
| `PUT`, `DELETE /projects/:id/labelers/:name` | manager | Adds or removes a labeler |
| `DELETE`, `PUT /projects/:id/labelers/:name/votes` | manager | Disqualifies a labeler, or undoes that |
| `GET /projects/:id/labelers` | manager | Each one's `standing`, `tests`, `mistakes`, `tests_left` and `confusions` |
| `GET /projects/:id` | manager | The terms, how many texts are `tests`, are `withdrawn` or have each status, and how many labelers are `out_of_tests` |
| `GET /projects/:id/export` | manager | The `labeled` and `unresolved` items, without the tests |
| `POST /projects/:id/pages` | labeler | Returns `{id, categories, texts}`, with up to 10 texts, or 204 if there's no work just now |
| `POST /projects/:id/pages/:page_id/labels` | labeler | Takes `{labels}`, one for each text, in order |

An error is `{error, message}`, with a `field` if one is at fault. Each of the terms is optional:

| Term | Default | Range | Meaning |
|-|-|-|-|
| `min_confidence` | 95 | 51 to 99 | The percentage at which an answer is convincing |
| `vote_limit` | 5 | 1 to 15 | The most votes that count for one item |
| `accuracy_floor` | 70 | 0 to 100 | The percentage of tests that a labeler has to get right |
| `trial_tests` | 10 | 1 to 100 | The fewest tests on which that's judged |

A long trial is lenient, since the tests that are still to come count as right. With `trial_tests`
at 100, someone with 30 wrong out of 30 still counts. With two categories their votes alone then
label items, as the opposite of what they said.

A project has up to 50 categories, 200 labelers, and 20,000 texts of 2,000 bytes each. One upload
takes up to 10,000 texts in 32 MiB, and a manager may have 100 projects.

Upload at least 2 × (`trial_tests` + the pages that one labeler will do) tests, so that every page
has one. Once a labeler has seen half of the tests, the rest are spread over their share of the work
that's left. A share is only a forecast, so **tests can run out,** and a labeler then goes on
untested. They run out early for someone who does much more than their share, or if items take many
more than two votes. Remove a labeler who has stopped, or they still count as sharing the work.
**Work that's uploaded or reopened later needs new tests.**

So watch `out_of_tests` in `GET /projects/:id`, and upload more tests when it isn't 0. It counts the
labelers at work whose `tests_left` is 0, since they've voted on every test that isn't withdrawn.
Someone is at work if they've answered a page, and aren't removed, disqualified or below the floor.

## How an item is decided

With k categories, a labeler's accuracy is taken as a = (right + 2/k) / (tests + 2). Their chance of
saying S of an item that's really T is (the times they did + 4e) / (their tests of T + 4), where e
is a if S is T, and otherwise (1 − a) / (k − 1).

An item's votes are combined by Bayes' rule, and its `confidence` is the percentage chance of the
likeliest category. It's `labeled` if that reaches `min_confidence`. Otherwise it's unresolved, as
`needs_votes` while it's still on offer, and then as `at_vote_limit`. Verdicts are worked out afresh
for each request, so they never rest on a labeler who is now below the floor or disqualified.

The confidence is an estimate. It assumes that categories are equally common, that labelers err
independently, and that the tests are like the real texts.

## Correcting tests and settling items

A wrong answer on a test counts against the labelers who got it right. To find one, look at the top
of `GET /projects/:id/tests`, which counts everyone's votes, even if they're removed or below the
floor. Then correct it, or withdraw it if it has no clear answer:

```sh
curl -s -H "$ann" -X PUT $project/items/1/answer --json '{"answer": "ham"}'
curl -s -H "$ann" -X DELETE $project/items/1/answer
```

Everyone who voted on it is rescored at once. So a labeler may fall below the floor, come back from
it or be on trial again, and the labels follow. No vote is lost, and a change can be undone. A
withdrawn test is listed with a null `answer`. If fewer than `trial_tests` are left in use, nobody
gets a new page until there are enough again.

On a real item, the same `PUT` settles it, whatever its votes, and scores nobody. It's exported
among the `labeled`, with the status `settled`, that `label` and a null `confidence`. Its
`best_guess` and `votes` still follow the votes. A page that's already out never changes.

## Disqualifying a labeler

Removing a labeler stops their work, but their votes still count. To throw those out, as for someone
who passes the tests and guesses the rest, disqualify them. `PUT` undoes it:

```sh
curl -s -H "$ann" -X DELETE $project/labelers/bo/votes
curl -s -H "$ann" -X PUT $project/labelers/bo/votes
```

Their `standing` is then `disqualified`, and in every other way they're treated as below the floor:
their items are decided again, and they get 403 `below_floor`. Their votes and their page are kept,
and their scorecard still follows the tests' answers. It works on a removed labeler too, and
removing them, adding them again or handing the project over doesn't undo it.

## Handing a project over

```sh
di="Authorization: Bearer $(sign_up di)"
curl -s -H "$ann" -X PUT $project/manager/di
curl -s -H "$di" $project/export
```

Di isn't asked, and is the manager at once. Ann gets 404 from then on, so **only Di can undo it.**
The project keeps its id, terms, labelers and results, and a page that's out can still be answered.

It's refused with 409 `too_many_projects` if the member already manages 100 others, and with 409
`is_labeler` if they label for this one, since a manager sees the tests' answers. To promote a
labeler, remove them first. That leaves their votes as they are.

A former manager may remember the tests, so adding one as a labeler is 409 `was_manager`. They can
still be handed the project back, and can label for others. **Handovers made before this rule
weren't recorded,** so someone who gave a project away back then can still be added, or may be a
labeler already. Nor can the service tell if they come back under another name. Disqualify them if
you doubt their work.

## What a labeler can learn about the tests

No text is marked as a test, and a page's order is random. But its size says something:
- **A page of one text is always a real item,** since tests are never more than half of a page.
- A page of fewer than 10 has all of the real work that's free for that labeler. If they know how
  much that is, the size tells them how many tests it has.
- During the trial, half of a page is tests, or as many as the trial still needs if that's fewer. So
  a page of two has one of each. After the trial a page has at most one test.

Except on a page of one, that doesn't say which text is which. Two refusals say something too:
`not_ready` that the project has too few tests, and `below_floor` that the labeler got a test wrong
on their last page, or that the manager has changed one that they met or has disqualified them. If
either starts or stops between pages, a labeler can guess that a test was changed, but isn't told
which. Tests that read differently can also be spotted, and so can those that labelers compare with
each other.

In a large team a vote on a test takes a little longer to save. To hide that, answers are
acknowledged after a random 3 to 7 ms, and nobody else waits meanwhile. If a slow disk or a busy
server takes a save past 3 ms, the random 0 to 4 ms that follow only blur the difference. Other
replies aren't delayed, so a labeler who is close to the server might still see it by timing a
second request during the save. Late in a project, a page can be both slower to find and likelier
to have a test.

## What's proved, and what's tested

The proofs are about calls that return, and take the store's and the libraries' own code on trust.

**Proved of every change to the stored data,** whichever route makes it, and also checked as each is
saved:
- A vote is never changed or removed. It's added only by its own labeler, for an item on their page,
  while they're in the project, and neither below the floor nor disqualified.
- A new page has nothing twice, and nothing that its labeler has voted on. It stays theirs until
  they've voted on all of it.
- A scorecard starts blank, and changes in only two ways. When its labeler answers a page, it gains
  exactly their votes on that page's tests that aren't withdrawn. When a test is corrected,
  withdrawn or restored, each vote on it moves from the old answer to the new one. So it's always
  the tally of their votes against the current answers, and settling an item scores nobody.
- The count of a labeler's votes on real items, which is used to spread their tests, is exact.
- A project has one manager: whoever created it, or was handed it by the one before. Only they add
  texts, tests and labelers, remove a labeler, change a test's answer, or settle or reopen an item.
- Only the manager disqualifies a labeler or undoes that, and it changes none of their votes, nor
  their scorecard, their page or whether they're removed.
- A manager is never added as their project's labeler, even after they've handed it over. A labeler
  is never made its manager unless they've been removed.
- A handover changes no text, item, vote, scorecard or page, and so no label.
- Texts and terms never change. A real item never becomes a test, nor a test a real item.
- Each new item has a text, and leaves no gap in its project's numbers.

**Proved of every item and scorecard:**
- No item has two votes from one labeler. The code that adds a vote checks that on every call.
- A scorecard's numbers of tests and mistakes are the totals of its counts.

**Proved of a handover:**
- It's accepted exactly when the manager names themselves, or a member who doesn't label for the
  project and has fewer than 100 others. That member is then the manager, and no other project
  changes. Finding the member by their name is only tested.
- It takes nobody past 100 projects.

**Proved of the floor and the verdicts:**
- A labeler who has finished the trial is below the floor exactly when their accuracy is, and nobody
  is while their accuracy is at it or above.
- While a labeler is below the floor or disqualified, each verdict is what it would be had they
  never voted.
- An item's `votes` is the number of its voters who are neither, up to the vote limit.
- Its verdict is `labeled` exactly when its confidence reaches `min_confidence`.
- The export and the progress report start from every real item, and from no test, withdrawn or not.
- A settled item is exported with the manager's answer as its label, and with no confidence. Any
  other has a label only if its verdict is `labeled`, and that label is its best guess.

**That the best guess and its confidence are right is only tested.** That includes taking the
earliest votes, and weighing each by its own labeler's scorecard. It's also only tested that the
export shows each item once, in the right list and with its own text, votes and confidence, and that
the progress report's counts and each labeler's `tests_left` are right.

**Proved of how a new page's items are chosen:**
- A settled item or a withdrawn test is never chosen.
- A real item is chosen only while it needs votes and nobody holds it. Someone who is removed,
  disqualified or below the floor holds nothing.
- A free item that needs the labeler's vote is left off only if the page is full.
- A labeler is due up to five tests a page during their trial, and then at most one. They're due one
  on every page until they've answered half of the project's tests.
- A page gets the tests that are due, unless they'd be over half of it, or the labeler has answered
  all of the others that are in use.
- A labeler's share of the work follows the formula in NOTES.md.

It's only tested that these are given the right counts of tests, work and labelers, and how the
later tests are spread. It's also only tested that the chosen items are the ones that the labeler
gets, and that they're held for 15 minutes.

**Proved of answers:**
- They're accepted exactly when a labeler who may vote names their own page, and a category for
  each of its items. Each is saved as their vote on the item in that position. That a page's texts
  are shown in the same order is only tested.

**Proved of what a labeler is sent,** refusals included (src/secrecy.stet):
- The reply to their answers doesn't depend on the items at all. Of their scores, it shows only
  whether they were already below the floor or disqualified, and not which.
- The reply to a request for a page depends on the items and on their scores only through which
  texts were dealt, how many tests the project has, and whether they may still vote.
- A page's order takes no account of which texts are tests. That it's random, and so doesn't give
  away the order of the upload, is only tested.

So neither reply marks a text as a test, or as corrected, withdrawn or settled. These proofs don't
cover **which texts are dealt, or how long a reply takes.** They're about `give_page` and
`take_answers`, so the code around those, the 204 for no work and the other routes are only tested.

**Only tested:**
- The arithmetic of weights and confidence, against exact arithmetic, with ties. With simulated
  labelers who have each answered 60 tests, labels called 95% sure are right at least that often.
  With 20 tests, a review found them right only 91% to 93% of the time (REVIEWS.md).
- The whole server, against a plain model of its pages, holds, scorecards and reports, while the
  manager changes answers, labelers are removed or disqualified, and the project changes hands. That
  covers the list of tests, and that a request changes just the item or the labeler that it names.
- That an upload is refused unless it agrees with an item's current answer.
- That in what labelers are sent, a test is equally likely in each position, and tests keep coming
  to the end, both for a labeler who is given every item and in teams of up to 12.
- That the chance of a later test follows the labeler's share. That covers who is at work, and the
  estimate of how many items need votes, which leaves out those that are settled or withdrawn.
- That a labeler above the floor is sent the same bytes whether they got a test right or wrong, and,
  in a project that fits on one page, whichever of its texts are the tests, and whichever the
  manager has changed.
- That dealing a page looks at the same items however many tests it gets, or its labeler has left,
  and that the sample behind a share is the same whatever it finds.
- That the built server deals a page, and saves its answers, about as quickly with a test as
  without. That's timed in a large project, for teams of 1 and 200, and would miss a slight
  difference. In a simulation, a save that takes 1 or 2 ms longer doesn't show in the wait.
- That only the exact join code makes an account, that guesses are limited, and that the code is in
  no reply, log or saved data. It's proved just that `POST /join` makes that check first.
- That a new password ends every earlier session and the old password, even in a race or a crash,
  that a refusal changes nothing, and that guesses are limited.
- That any name which can sign up can be added to a project, or handed one.
- That no request without a body stores more than a short row or two.
- That only the manager sees results, and that teams are kept apart.
- That accepted answers, uploads, corrections and handovers survive crashes and disk faults, and
  that a team can work at once, even while its tests are changed.
- That of two handovers at once just one is made, and that a repeat under the same key makes none.
- That a change takes under a second in the largest project, with 200 labelers to rescore.
- The limits on projects, labelers and items. The largest project is run through the built server.
