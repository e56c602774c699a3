// The route by which a labeler answers a page. They answer all of it at once, so no text needs an
// id, and nothing that happens next can be traced to one answer.
import error
import json { Json }
import server/http { Request, Response, SignedIn }
import server/verbs { Verbs }
import ./access { Labeling }
import ./panel { Vote }
import ./state { database, is_scored, Opinion, Page, Project, State }
import ./terms { Category, Name }
import ./waits

pub fn add_routes(edit router: http.Router<Text>) {
  router.write("POST /projects/:id/pages/:page_id/labels", answer_page)
}

// One for each of the page's texts, in the same order.
pub data Answers is Json { labels: List<Name> }

// The reply is the same whether the tests were right or wrong, and whether the votes were still
// needed. A late vote is kept too, or its labeler could be given the item again.
fn answer_page(
  caller: SignedIn<Text>,
  request: Request,
  id: Str,
  page_id: Str,
  sent: Answers,
) -> Response {
  began = Clock.monotonic()
  response = database.write(
    request,
    caller,
    (state, tx) => take_answers(edit state, tx.user_id, id, page_id, sent),
  )

  waits.hide_save_time(began)
  response
}

// secrecy.stet proves what this gives away, so put new logic here, and not in the handler.
pub fn take_answers(
  edit state: State,
  user_id: Str,
  id: Str,
  page_id: Str,
  sent: Answers,
) -> Response {
  // Whole answers to a labeler's own page are always accepted, and each is saved as it was sent.
  claim succeeds
    == ((old state).may_vote(user_id, id)
      and (old state).projects.row(id) is some(project)
      and (old state).labelers.row((id, user_id))?.page is some(page)
      and page.id == page_id
      and sent.labels.size == page.numbers.size
      and sent.labels.all(label => project.categories.has(label)))
  claim if succeeds
      and state.projects.row(id) is some(project)
      and (old state).labelers.row((id, user_id))?.page is some(page) {
    every position, number in page.numbers {
      state.opinion(id, number, user_id).said is some(said)
        and project.categories.get(said) == sent.labels[position]
    }
  }

  labeling = access.as_labeler(state, user_id, id)
  page = current_page(labeling, page_id)
  save_votes(edit state, labeling, page, categories_said(labeling.project, page, sent))
  http.empty(204)
}

fn categories_said(project: Project, page: Page, sent: Answers) -> List<Category> {
  claim succeeds
    == (sent.labels.size == page.numbers.size
      and sent.labels.all(label => project.categories.has(label)))
  claim if succeeds {
    result.size == page.numbers.size
      and every position, said in result { project.categories.get(said) == sent.labels[position] }
  }

  if sent.labels.size != page.numbers.size {
    fail error.with_field(error.bad_request("must have one label for each text"), "labels")
  }

  var said = List<Category>()
  for position, label in sent.labels { said.push(project.category(label, "labels[{position}]")) }

  said
}

fn save_votes(edit state: State, labeling: Labeling, page: Page, labels: [Category]) fails nothing {
  require labels.size == page.numbers.size

  // Each label is saved as this labeler's vote on the text that it was sent for.
  claim every position, number in page.numbers {
    state.opinion(labeling.id, number, labeling.member).said == labels[position]
  }

  claim state.labelers.row(labeling.key()) is some(now)
    and is_scored(
      labeling.labeler,
      now,
      page.numbers.map(number => state.opinion(labeling.id, number, labeling.member)),
    )

  var labeler = copy labeling.labeler
  spec var opinions = List<Opinion>()
  for position, number in page.numbers {
    invariant opinions.size == position and is_scored(labeling.labeler, labeler, opinions)
    invariant every i in 0..position {
      state.opinion(labeling.id, page.numbers[i], labeling.member) == opinions[i]
        and opinions[i].said == labels[i]
    }

    said = labels[position]
    var item = state.item(labeling.id, number)

    // allow(slow-guard): this check for a second vote is wanted, and reads at most 200 votes.
    item.add_vote(Vote { labeler: labeling.member, said })
    if item.answer() is some(truth) { labeler.card.record(truth, said) }
    if item.is_real() { labeler.real_votes += 1 }

    spec opinions = opinions + [Opinion { is_real: item.is_real(), answer: item.answer(), said }]
    state.items.put((labeling.id, number), item)
  }

  prove opinions == page.numbers.map(number => state.opinion(labeling.id, number, labeling.member))

  labeler.page = none
  state.labelers.put(labeling.key(), labeler)
}

fn current_page(labeling: Labeling, page_id: Str) -> Page {
  if labeling.labeler.page is some(page) and page.id == page_id { return page }
  fail error.conflict("that page was already answered, or isn't yours", code: "not_current_page")
}
