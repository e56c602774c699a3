# Labels with hidden checks

An HTTP service for sorting short texts into categories. It measures each labeler on hidden test
items, learns which categories they confuse, and collects more opinions only where the weighted
answers remain uncertain.

## Running it

    stet build
    tmp/main

It listens on http://127.0.0.1:8080 and keeps its data in data/. `HOST`, `PORT` and `DATA` change
those. In another shell:

```sh
url=http://127.0.0.1:8080
field() { python3 -c "import json, sys; print(json.load(sys.stdin)['$1'])"; }
sign_up() { curl -s $url/join --json "{\"name\": \"$1\", \"password\": \"a long password\"}" | field token; }
ann="Authorization: Bearer $(sign_up ann)"
bo="Authorization: Bearer $(sign_up bo)"

# Ann makes a project, uploads a text and a test, and adds Bo.
project=$url/projects/$(curl -s -H "$ann" $url/projects --json '{"name": "Mail",
  "categories": ["spam", "ham"], "terms": {"trial_tests": 1, "min_confidence": 65}}' | field id)
curl -s -H "$ann" $project/items --json '{"items": [{"text": "Cheap watches"},
  {"text": "You have won", "answer": "spam"}]}'
curl -s -H "$ann" -X PUT $project/labelers/bo

# Bo labels a page, and Ann exports the result.
page=$(curl -s -H "$bo" -X POST $project/pages | field id)
curl -s -H "$bo" $project/pages/$page/labels --json '{"labels": ["spam", "spam"]}'
curl -s -H "$ann" $project/export
```

```json
{"labeled":[{"id":0,"text":"Cheap watches","status":"labeled","label":"spam","best_guess":"spam","confidence":68.75,"votes":1}],"unresolved":[]}
```

## Routes

| Route | Who | What it does |
|-|-|-|
| `POST /join`, `POST /login` | anyone | Takes `{name, password}`, and returns a `token`. `POST /logout` ends it |
| `GET /projects` | a member | Lists the projects that they're `managing` and `labeling` |
| `POST /projects` | a member | Takes `{name, categories, terms}`, and makes them its manager |
| `POST /projects/:id/items` | manager | Takes `{items: [{text, answer}]}`, and returns their `ids`. An item with an `answer` is a test |
| `PUT`, `DELETE /projects/:id/labelers/:name` | manager | Adds or removes a labeler |
| `GET /projects/:id/labelers` | manager | Each one's standing, tests, mistakes and confusions |
| `GET /projects/:id` | manager | The terms, and how many items have each status |
| `GET /projects/:id/export` | manager | The `labeled` and `unresolved` items, without the tests |
| `POST /projects/:id/pages` | labeler | Returns `{id, categories, texts}`, with up to 10 texts, or 204 if there's no work just now |
| `POST /projects/:id/pages/:page_id/labels` | labeler | Takes `{labels}`, one for each text, in order |

An error is `{error, message}`, with a `field` if one is at fault. Each of the terms is optional:

| Term | Default | Range | Meaning |
|-|-|-|-|
| `min_confidence` | 95 | 51 to 99 | The percentage at which an answer is convincing |
| `vote_limit` | 5 | 1 to 15 | The most votes that count for one item |
| `accuracy_floor` | 70 | 0 to 100 | The percentage of tests that a labeler has to get right |
| `trial_tests` | 10 | 1 to 100 | The fewest tests on which that's judged |

A project has up to 50 categories, 200 labelers, and 20,000 texts of 2,000 bytes each. One upload
takes up to 10,000 texts in 32 MiB, and a manager may have 100 projects.

## How an item is decided

With k categories, a labeler's accuracy is taken as a = (right + 2/k) / (tests + 2). Their chance of
saying S of an item that's really T is (the times they did + 4e) / (their tests of T + 4), where e
is a if S is T, and otherwise (1 − a) / (k − 1).

An item's votes are combined by Bayes' rule, and its `confidence` is the percentage chance of the
likeliest category. It's `labeled` if that reaches `min_confidence`. Otherwise it's unresolved, as
`needs_votes` while it's still on offer, and then as `at_vote_limit`. Verdicts are worked out afresh
for each request, so they never rest on a labeler who has since fallen below the floor.

The confidence is an estimate. It assumes that categories are equally common, that labelers err
independently, and that the tests are like the real texts. Tests that read differently can also be
spotted, and so can those that labelers compare with each other.

## What's proved, and what's tested

Proved, for calls that return, and taking the store's own code on trust:
- No item has two votes from one labeler. The code that adds a vote checks that on every call.
- A vote is never changed or removed. It's added only by its own labeler, while they're in the
  project and not below the floor, and nothing else changes their scorecard.
- Only the manager adds texts, tests and labelers, or removes a labeler. Texts, answers and terms
  never change.
- Given their counts of tests and mistakes, a labeler who has finished the trial is below the floor
  exactly when their accuracy is, and nobody is while their accuracy is at it or above.
- A labeler's votes are weighed exactly when they aren't below the floor. If they are, each verdict
  is what it would be had they never voted.
- A verdict counts no more votes than the limit, and is `labeled` exactly when its confidence
  reaches the threshold.
- The function that deals a page takes no item that the labeler has voted on, and no real item that
  doesn't need votes. It comes back empty only if no real item is free for them.

Only tested:
- The arithmetic of weights and confidence, the holds on items, and that the routes pass the right
  rows to those functions and report their answers. These are compared with a plain model. With
  simulated labelers, labels called 95% sure are right at least that often.
- That tests can't be told apart: a page holds only texts, every position is equally likely, and a
  labeler above the floor is sent the same whether they got a test right or wrong.
- That only the manager sees results, and that teams are kept apart.
- That accepted answers survive crashes and disk faults, and that labelers can work at once.
- The largest project, through the built server.
