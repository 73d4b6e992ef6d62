// The stored data, and the rules that every change to it has to pass.
import server/private_rows { Private }
import server/saved_state { Tx }
import server/store
import ./design { Design }

pub type State {
  pub designs: store.Table<(Text, Text), Private<Design>> = store.Table(),  // by designer and id
}

pub State is store.Tables

pub const database = saved_state.Database<State>.new()

pub State is saved_state.Stored {
  keeps_members = true

  fn rules(before: State, after: State, edit tx: Tx) {
    State { designs } = after  // A new table won't compile until it's listed here.

    only_own = designs.all_changes(before.designs, ((owner, _), _, _) => owner == tx.user_id)
      and designs.all_new_values(before.designs, row => row.owner, id => id == tx.user_id)
    tx.guard_rule("a designer can change only their own designs", only_own)

    tx.guard_rule(
      "a designer has at most 1,000 designs",
      designs.count_under(tx.user_id) <= 1_000,
      message: "You have too many designs.",
    )
  }
}
