// The stored data, and the rules that every change to it has to pass.
import server/private_rows { Private }
import server/saved_state { Tx }
import server/store

pub type Title = Text where 1 <= it.char_count() <= 200

pub data Production { title: Title, founder: Text }

// Each private row is owned by its production's id.
pub type State {
  pub productions: store.Table<Text, Private<Production>, store.InMemory, ProductionIndexes> =
    store.Table(),
}

pub State is store.Tables

pub const database = saved_state.Database<State>.new()

pub data ProductionIndexes { pub founder: store.Index<Text> }

ProductionIndexes is store.Indexes<Text, Private<Production>> {
  fn add_keys(edit self, _id: Text, stored: Private<Production>) {
    @founder.add(stored.read_for_index(@founder).founder)
  }
}

const max_productions = 50

pub State is saved_state.Stored {
  keeps_members = true

  fn rules(before: State, after: State, edit tx: Tx) {
    State { productions } = after  // A new table won't compile until it's listed here.

    own_rows = productions.all_changes(before.productions, (id, _, row) => {
      row is none or row?.owner == id
    })

    tx.guard_rule("a row belongs to its production", own_rows)

    tx.guard_rule(
      "a member founds a limited number of productions",
      productions.count_by(it => it.founder, tx.user_id) <= max_productions,
      message: "You have too many productions.",
    )
  }
}
