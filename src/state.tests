// These tests break each rule in `State.rules` on purpose. The routes never do, so nothing else
// would notice if a rule were weakened or removed.
import ./design { Phase }
import ./referee

const duel = Design { name: "Duel", phases: [Phase { name: "main", plays: 1 }] }

// Returns whether the rules let `user_id` make this edit, starting from a State in which Dee has
// one design and one playtest.
fn is_allowed(user_id: Str, make_edit: fn(edit State)) -> Bool {
  var before = State {}
  add_design(edit before, "dee", 0)
  add_playtest(edit before, "0")
  var after = copy before, tx = saved_state.fake_tx(user_id, Moment.epoch())
  make_edit(edit after)
  saved_state.run_rules(before, after, edit tx)
  tx.broken_rule is none
}

fn add_design(edit state: State, owner: Str, number: Int) {
  state.designs.put((owner, "{number}"), Private(owner, duel))
}

fn add_playtest(edit state: State, id: Str) {
  setup = Setup { design: duel, players: ["ann", "bo"] }
  started = referee.start(setup, [[], []])
  state.roles.put(("dee", id), Role { is_designer: true })
  state.playtests.put(id, Private(id, Playtest { setup, designer: "dee", instructor: "ivy" }))
  state.games.put(id, Private(id, started.game()))
  state.log.put((id, 1), Private(id, started.log[0]))
}

test "a designer can change only their own designs" {
  expect is_allowed("dee", state => state.designs.remove(("dee", "0")))
  expect not is_allowed("bo", state => state.designs.remove(("dee", "0")))
  expect not is_allowed("bo", state => add_design(edit state, "dee", 1))
  expect not is_allowed("bo", state => state.designs.insert(("bo", "1"), Private("dee", duel)))
}

test "a designer has at most 1,000 designs" {
  expect is_allowed("dee", state => for i in 1..1_000 { add_design(edit state, "dee", i) })
  expect not is_allowed("dee", state => for i in 1..1_001 { add_design(edit state, "dee", i) })
}

test "nobody joins or leaves a playtest, and its design stays" {
  expect not is_allowed("dee", state => state.roles.put(("eve", "0"), Role { seat: 0 }))
  expect not is_allowed("dee", state => state.roles.remove(("dee", "0")))
  expect not is_allowed("dee", state => state.playtests.remove("0"))
}

test "only someone in a playtest can change its game, and nobody its log" {
  expect is_allowed("dee", state => state.games.remove("0"))
  expect not is_allowed("eve", state => state.games.remove("0"))
  expect not is_allowed("dee", state => state.log.remove(("0", 1)))
}

test "a designer has at most 1,000 playtests" {
  expect is_allowed("dee", state => for i in 1..1_000 { add_playtest(edit state, "{i}") })
  expect not is_allowed("dee", state => for i in 1..1_001 { add_playtest(edit state, "{i}") })
}
