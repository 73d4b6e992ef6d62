// These tests break each rule in `State.rules` on purpose. The routes never do, so nothing else
// would notice if a rule were weakened or removed.
import ./design { Phase }

const duel = Design { name: "Duel", phases: [Phase { name: "main", plays: 1 }] }

// Returns whether the rules let `user_id` make this edit, starting from a State in which Dee has
// one design.
fn is_allowed(user_id: Str, make_edit: fn(edit State)) -> Bool {
  var before = State {}
  add_design(edit before, "dee", 0)
  var after = copy before, tx = saved_state.fake_tx(user_id, Moment.epoch())
  make_edit(edit after)
  saved_state.run_rules(before, after, edit tx)
  tx.broken_rule is none
}

fn add_design(edit state: State, owner: Str, number: Int) {
  state.designs.put((owner, "{number}"), Private(owner, duel))
}

test "a designer can change only their own designs" {
  expect is_allowed("dee", state => state.designs.remove(("dee", "0")))
  expect not is_allowed("bo", state => state.designs.remove(("dee", "0")))
  expect not is_allowed("bo", state => add_design(edit state, "dee", 1))
  expect not is_allowed("bo", state => state.designs.insert(("bo", "1"), Private("dee", duel)))
}

test "a designer has at most 1,000 designs" {
  expect is_allowed("dee", state => for i in 1..1_000 { add_design(edit state, "dee", i) })
  expect not is_allowed("dee", state => for i in 1..1_001 { add_design(edit state, "dee", i) })
}
