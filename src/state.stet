// The stored rows and their tables. state/lookups.stet reads them, and state/rules.stet lists the
// rules that every change to them has to pass.
part state/lookups, state/rules
part state/project_rules, state/labeler_rules, state/item_rules, state/scorecard_rules

import error
import server/saved_state { Tx }
import server/store
import ./item { Item, ItemText }
import ./panel { Panel }
import ./scorecard { Scorecard }
import ./terms { Categories, Category, Name, Terms }

pub data Project { manager: Text, name: Name, categories: Categories, terms: Terms }

// Looks up a category that a client named in `field`, and fails with 400 if there's none.
pub fn Project.category(self, name: Str, field: Str) -> Category {
  claim succeeds == @categories.any(category => category == name)
  claim if succeeds { @categories[result] == name }

  @categories.find_where(category => category == name)
    else fail error.with_field(error.bad_request("isn't one of the project's categories"), field)
}

pub data ProjectIndexes { manager: store.Index<Text> }

pub ProjectIndexes is store.Indexes<Text, Project> {
  fn add_keys(edit self, _id: Text, project: Project) { @manager.add(project.manager) }
}

// The items that a labeler has been given and hasn't answered, in the order that they're shown.
pub data Page { id: Text, numbers: List<Int>, held_until: Moment }

// One member's part in one project. The row stays when they're removed.
pub data Labeler {
  name: Text,
  card: Scorecard,
  is_active: Bool = true,
  page: Page? = none,
  real_votes: Size = 0,
  is_disqualified: Bool = false,
}

// Whether their votes are left out, and they're refused work. Being removed does only the second.
// All of the code asks this. Claims and rules spell it out again, so that they can check it.
pub fn Labeler.is_dropped(self, terms: Terms) -> Bool {
  @is_disqualified or @card.is_below_floor(terms)
}

// Every page has a real item, so whoever has answered one has a real vote.
pub fn Labeler.is_at_work(self, terms: Terms) -> Bool {
  @real_votes > 0 and @is_active and not @is_dropped(terms)
}

pub data LabelerIndexes { active_member: store.Index<Text> }

pub LabelerIndexes is store.Indexes<(Text, Text), Labeler> {
  fn add_keys(edit self, key: (Text, Text), labeler: Labeler) {
    if labeler.is_active { @active_member.add(key.1) }
  }
}

pub data ItemIndexes { tests: store.Index<Text>, withdrawn: store.Index<Text> }

pub ItemIndexes is store.Indexes<(Text, Int), Item> {
  fn add_keys(edit self, key: (Text, Int), item: Item) {
    if item.is_test() { @tests.add(key.0) }
    if item.kind is :withdrawn { @withdrawn.add(key.0) }
  }
}

pub data TextIndexes { text: store.Index<(Text, Text)> }

pub TextIndexes is store.Indexes<(Text, Int), ItemText> {
  fn add_keys(edit self, key: (Text, Int), text: ItemText) { @text.add_unique((key.0, text)) }
}

pub type State {
  pub projects: store.Table<Text, Project, store.InMemory, ProjectIndexes> = store.Table(),

  // By project and member.
  pub labelers: store.Table<(Text, Text), Labeler, store.InMemory, LabelerIndexes> = store.Table(),

  // By project and member: everyone who has handed it over, even if they have been handed it back.
  pub past_managers: store.Table<(Text, Text), ()> = store.Table(),

  // Both by project and number. A project's items are numbered from 0, with no gaps.
  pub items: store.Table<(Text, Int), Item, store.InMemory, ItemIndexes> = store.Table(),
  pub texts: store.Table<(Text, Int), ItemText, store.InMemory, TextIndexes> = store.Table(),
}

pub State is store.Tables

pub const database = saved_state.Database<State>.new()
