// The stored data, and the rules that every change to it has to follow.
import server/saved_state { Tx }
import server/store
import ./roles

pub type Name = Text
  where not it.is_blank() and it.char_count() <= 200, "must have 1 to 200 characters"

// Where a fragment's scan can be found, such as a URL or a catalog number.
pub type ScanReference = Text where it.char_count() <= 2_000, "must have at most 2,000 characters"

pub data Fragment { name: Name, scan: ScanReference }

pub type State { pub fragments: store.Table<Text, Fragment> = store.Table() }
pub State is store.Tables

pub const database = saved_state.Database<State>.new()

pub State is saved_state.Stored {
  keeps_members = true

  // This runs after every change, whichever route made it. If a rule is broken, nothing is saved.
  fn rules(before: State, after: State, edit tx: Tx) {
    State { fragments } = after  // A new table won't compile until it's listed here.

    by_curators = fragments.all_changes(before.fragments, (_, old_fragment, _) => {
      old_fragment is none and tx.role >= roles.curator
    })

    tx.guard_rule("only a curator registers a fragment, and it's then permanent", by_curators)
  }
}
