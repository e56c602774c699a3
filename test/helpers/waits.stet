// Times each page that the built server deals to a labeler, and each answer. If those with a test
// were slower or quicker, a labeler could learn when it's safe not to try.
import web
import ./built { Answered, NewItem, hire, sign_up, work_once }

fn new_item(number: Int, test_count: Size) -> NewItem {
  if number < test_count {
    NewItem { text: "test {number}", answer: "c0" }
  } else {
    NewItem { text: "item {number}", answer: none }
  }
}

fn has_test(page: Answered) -> Bool { page.texts.any(text => text.starts_with("test")) }

// They take turns until there's no work. Returns the full pages, less each labeler's first few.
fn time_pages(team: [web.Client], id: Str, skipped_each: Size) -> List<Answered> {
  var pages = List<Answered>()
  loop {
    round = team.filter_map(labeler => work_once(labeler, id, _ => "c0"))
    if round.is_empty() {
      return pages[skipped_each * team.size..].filter(page => page.texts.size == 10)
    }

    pages += round
  }
}

// Pairs each page that had a test with each that had none.
fn check_alike(pages: [Answered], what: Str, wait: fn(Answered) -> Duration) {
  tested = pages.filter(page => has_test(page)).map(page => wait(page))
  untested = pages.filter(page => not has_test(page)).map(page => wait(page))
  slower = tested.sum(one => untested.count(other => one > other))
  percent = 100 * slower / (tested.size * untested.size)
  Console.print("{what} with a test was the slower in {percent}% of pairs")

  // At least five standard deviations either way. A busy machine slows both kinds alike.
  if not (30 <= percent <= 70) { panic("the wait for {what} says whether it has a test") }
}

pub fn check_team(size: Size, test_count: Size, skipped_each: Size) {
  server = built.start()
  manager = sign_up("ann")
  id = built.create_full_project(manager, category_count: 2, number => new_item(number, test_count))
  team = List.filled_by(size, i => hire(manager, id, "labeler{i}"))
  pages = time_pages(team, id, skipped_each)
  check_alike(pages, "a page", page => page.page_wait)
  check_alike(pages, "the answer to a page", page => page.answer_wait)

  built.stop(server)
}
