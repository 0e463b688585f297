// The stored data, and the rules that every change to it has to pass.
import unicode
import server/saved_state { Tx }
import server/store
import ./wine { Wine }

pub const manager_role = 1
pub const max_wines = 500

// Names are unique, so that a declined vintage can't come back as a second entry for its wine.
pub data WineIndexes { name: store.Index<Text> }

pub WineIndexes is store.Indexes<Text, Wine> {
  fn add_keys(edit self, _id: Text, wine: Wine) { @name.add_unique(unicode.name_key(wine.name)) }
}

pub type State { pub wines: store.Table<Text, Wine, store.InMemory, WineIndexes> = store.Table() }

pub State is store.Tables

pub const database = saved_state.Database<State>.new()

pub State is saved_state.Stored {
  keeps_members = true

  fn rules(before: State, after: State, edit tx: Tx) {
    State { wines } = after  // A new table won't compile until it's listed here.

    is_manager = tx.role >= manager_role
    wines_kept = wines.all_changes(before.wines, (_, _, wine) => is_manager and wine is not none)
    tx.guard_rule("only the manager changes wines, and none is removed", wines_kept)
    tx.guard_rule(
      "wines are limited",
      wines.size() <= max_wines,
      message: "There are too many wines.",
    )
  }
}
