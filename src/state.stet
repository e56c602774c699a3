// The stored data, and the rules that every change to it has to pass.
import server/saved_state { Tx }
import server/store
import ./terms { Categories, Name, Terms }

pub data Project { manager: Text, name: Name, categories: Categories, terms: Terms }

pub data ProjectIndexes { manager: store.Index<Text> }

pub ProjectIndexes is store.Indexes<Text, Project> {
  fn add_keys(edit self, _id: Text, project: Project) { @manager.add(project.manager) }
}

pub type State {
  pub projects: store.Table<Text, Project, store.InMemory, ProjectIndexes> = store.Table(),
}

pub State is store.Tables

pub const database = saved_state.Database<State>.new()

pub State is saved_state.Stored {
  keeps_members = true

  fn rules(before: State, after: State, edit tx: Tx) {
    // A new table won't compile until it's listed here.
    State { projects } = after

    // Votes refer to categories by position, and a lower floor would bring dropped votes back.
    projects_are_fixed = projects.all_old_rows(before.projects, _ => false)
    tx.guard_rule("a project's manager, categories and terms never change", projects_are_fixed)
  }
}
