// Lists the rules that every change to the stored data has to pass. Each is proved of every route,
// and also checked as a change is saved. They say again what the routes do, on purpose, so don't
// have them call the code that they check.
//
// Each condition is an `inline fn`, or its proof couldn't follow the routes' loops.
part of state

pub State is saved_state.Stored {
  keeps_members = true

  fn rules(before: State, after: State, edit tx: Tx) {
    // A new table won't compile until it's listed here. Give it its rules when you add it.
    State { projects: _, labelers: _, past_managers: _, items: _, texts: _ } = after

    // Projects and their managers, in project_rules.stet.
    kept_only_the_manager_is_replaced = tx.keeps_rule(
      "nothing about a project changes but its manager",
      only_the_manager_is_replaced(before, after),
    )
    proved require kept_only_the_manager_is_replaced

    kept_manager_hands_over = tx.keeps_rule(
      "a project's manager is whoever created it, or was handed it by the last one",
      manager_hands_over(before, after, tx.user_id),
    )
    proved require kept_manager_hands_over

    kept_handover_is_alone =
      tx.keeps_rule("a handover changes no labeler, item or text", handover_is_alone(before, after))
    proved require kept_handover_is_alone

    kept_past_managers_are_exact = tx.keeps_rule(
      "the past managers are just those who have handed the project over",
      past_managers_are_exact(before, after),
    )
    proved require kept_past_managers_are_exact

    // Who labels for a project, in labeler_rules.stet.
    kept_manager_picks_labelers = tx.keeps_rule(
      "only the manager adds or removes a labeler",
      manager_picks_labelers(before, after, tx.user_id),
    )
    proved require kept_manager_picks_labelers

    kept_manager_disqualifies = tx.keeps_rule(
      "only the manager disqualifies a labeler or undoes it, and nothing else of theirs changes",
      manager_disqualifies(before, after, tx.user_id),
    )
    proved require kept_manager_disqualifies

    kept_manager_is_no_labeler = tx.keeps_rule(
      "a manager can't be their own labeler, then or later",
      manager_is_no_labeler(before, after),
    )
    proved require kept_manager_is_no_labeler

    // Texts, items and their votes, in item_rules.stet.
    kept_manager_adds_texts = tx.keeps_rule(
      "only the manager adds a text, and it never changes",
      manager_adds_texts(before, after, tx.user_id),
    )
    proved require kept_manager_adds_texts

    kept_manager_sets_items_and_answers = tx.keeps_rule(
      "only the manager adds an item or changes its answer, and it stays real or a test",
      manager_sets_items_and_answers(before, after, tx.user_id),
    )
    proved require kept_manager_sets_items_and_answers

    kept_items_have_no_gaps = tx.keeps_rule(
      "a new item has a text, and leaves no gap in the numbers",
      items_have_no_gaps(before, after),
    )
    proved require kept_items_have_no_gaps

    kept_votes_are_only_added = tx.keeps_rule(
      "a vote is added only by its own labeler, and never changes",
      votes_are_only_added(before, after, tx.user_id),
    )
    proved require kept_votes_are_only_added

    // Scorecards, and the pages that add to them, in scorecard_rules.stet.
    kept_labelers_start_blank =
      tx.keeps_rule("a new labeler has a blank scorecard", labelers_start_blank(before, after))
    proved require kept_labelers_start_blank

    kept_scorecards_are_kept = tx.keeps_rule(
      "only a labeler's own answers, or a change to a test that they met, change their scorecard",
      scorecards_are_kept(before, after, tx.user_id),
    )
    proved require kept_scorecards_are_kept

    kept_pages_are_new_work = tx.keeps_rule(
      "a new page has nothing twice, and nothing that its labeler has voted on",
      pages_are_new_work(before, after),
    )
    proved require kept_pages_are_new_work

    kept_votes_end_a_page = tx.keeps_rule(
      "a vote is for an item on its labeler's page, and ends that page",
      votes_end_a_page(before, after, tx.user_id),
    )
    proved require kept_votes_end_a_page

    kept_pages_are_scored = tx.keeps_rule(
      "a page ends only when it's all answered, and just those votes are scored",
      pages_are_scored(before, after),
    )
    proved require kept_pages_are_scored

    kept_voters_are_rescored = tx.keeps_rule(
      "one test's answer changes at a time, and each vote on it is scored again",
      voters_are_rescored(before, after),
    )
    proved require kept_voters_are_rescored
  }
}

// This is for rules and claims, and routes use `access.as_labeler`. It doesn't call
// `Labeler.is_dropped`, or a slip there would be in its check too.
pub fn State.may_vote(self, user_id: Str, project_id: Str) -> Bool {
  @projects.get(project_id) is some(project)
    and @labelers.get((project_id, user_id)) is some(labeler)
    and labeler.is_active
    and not labeler.is_disqualified
    and not labeler.card.is_below_floor(project.terms)
}

fn State.is_manager(self, user_id: Str, project_id: Str) -> Bool {
  @projects.get(project_id) is some(project) and project.manager == user_id
}
