// These tests break each rule in `State.rules` on purpose. The routes never do, so nothing else
// would notice if a rule were weakened or removed.
import random
import ./design { Phase }
import ./game { Stage }
import ./playing
import ./playtests
import ./random_games
import ./referee

const duel = Design { name: "Duel", phases: [Phase { name: "main", plays: 1 }] }

// Returns whether the rules let `user_id` make this edit, starting from a State in which Dee has
// one design and one playtest, which waits for her ruling.
fn is_allowed(user_id: Str, make_edit: fn(edit State)) -> Bool {
  var before = State {}
  add_design(edit before, "dee", 0)
  add_playtest(edit before, "0")
  before.roles.put(("ann", "0"), Role { seat: 0 })
  set_stage(edit before, "0", 1, paused)
  add_ruling(edit before, 1)
  var after = copy before, tx = saved_state.fake_tx(user_id, Moment.epoch())
  make_edit(edit after)
  saved_state.run_rules(before, after, edit tx)
  tx.broken_rule is none
}

fn add_design(edit state: State, owner: Str, number: Int) {
  state.designs.put((owner, "{number}"), Private(owner, duel))
}

fn add_playtest(edit state: State, id: Str) {
  setup = Setup { design: duel, players: ["ann", "bo"] }
  started = referee.start(setup, [[], []])
  state.roles.put(("dee", id), Role { is_designer: true })
  state.playtests.put(id, Private(id, Playtest { setup, designer: "dee", instructor: "ivy" }))
  state.games.put(id, Private(id, started.game()))
  state.log.put((id, 1), Private(id, started.log[0]))
}

const paused: Stage = :asking(:designer(:empty_deck))

fn set_stage(edit state: State, id: Str, prompt: Int, stage: Stage) {
  var changed = referee.start(Setup { design: duel, players: ["ann", "bo"] }, [[], []]).game()
  changed.board.prompt = prompt
  changed.board.stage = stage
  state.games.put(id, Private(id, changed))
}

fn add_ruling(edit state: State, prompt: Int) {
  ruling = Ruling {
    issue: :empty_deck,
    turn: 1,
    phase: "main",
    question: "What happens?",
    options: [],
    pending: [],
    log_entry: 1,
    asked_at: Moment.epoch(),
  }

  state.rulings.put(("0", prompt), Private("0", ruling))
}

fn decide(edit state: State, prompt: Int) {
  decision = Decision { text: "End the game", note: "", at: Moment.epoch() }
  state.decisions.put(("0", prompt), Private("0", decision))
}

test "a designer can change only their own designs" {
  expect is_allowed("dee", state => state.designs.remove(("dee", "0")))
  expect not is_allowed("bo", state => state.designs.remove(("dee", "0")))
  expect not is_allowed("bo", state => add_design(edit state, "dee", 1))
  expect not is_allowed("bo", state => state.designs.insert(("bo", "1"), Private("dee", duel)))
}

test "a designer has at most 1,000 designs" {
  expect is_allowed("dee", state => for i in 1..1_000 { add_design(edit state, "dee", i) })
  expect not is_allowed("dee", state => for i in 1..1_001 { add_design(edit state, "dee", i) })
}

test "nobody joins or leaves a playtest, and its design stays" {
  expect not is_allowed("dee", state => state.roles.put(("eve", "0"), Role { seat: 0 }))
  expect not is_allowed("dee", state => state.roles.remove(("dee", "0")))
  expect not is_allowed("dee", state => state.playtests.remove("0"))
}

test "only someone in a playtest can change its game, and nobody its log" {
  expect is_allowed("dee", state => set_stage(edit state, "0", 1, :over("stopped")))
  expect not is_allowed("eve", state => set_stage(edit state, "0", 1, :over("stopped")))
  expect not is_allowed("dee", state => state.log.remove(("0", 1)))
}

test "a designer has at most 1,000 playtests" {
  expect is_allowed("dee", state => for i in 1..1_000 { add_playtest(edit state, "{i}") })
  expect not is_allowed("dee", state => for i in 1..1_001 { add_playtest(edit state, "{i}") })
}

test "only the designer decides a ruling, and none is removed" {
  expect is_allowed("dee", state => decide(edit state, 1))
  expect not is_allowed("ann", state => decide(edit state, 1))
  expect not is_allowed("dee", state => decide(edit state, 2))
  expect not is_allowed("dee", state => state.rulings.remove(("0", 1)))
}

test "a game can't pause, or go on from a pause, without a trace of it" {
  (is_decided, is_traced) = (each(true, false), each(true, false))
  allowed = is_allowed("dee", state => {
    set_stage(edit state, "0", 2, paused)
    if is_decided { decide(edit state, 1) }
    if is_traced { add_ruling(edit state, 2) }
  })

  expect allowed == (is_decided and is_traced)
}

test "a designer can't go over their allowance, except by stopping a game" {
  expect is_allowed("ann", state => state.stored_bytes.put("dee", 100_000_000))
  expect not is_allowed("ann", state => state.stored_bytes.put("dee", 100_000_001))

  is_answered = each(true, false)
  allowed = is_allowed("dee", state => {
    state.stored_bytes.put("dee", 100_000_001)
    set_stage(edit state, "0", if is_answered { 2 } else { 1 }, :over("ended"))
    if is_answered { decide(edit state, 1) }
  })

  expect allowed == not is_answered
}

// Returns how much an edit adds to Dee's total. Nobody else's may change.
fn bytes_added(edit state: State, make_edit: fn(edit State)) -> Int {
  before = copy state
  make_edit(edit state)
  allowance.count_change(before, edit state)
  expect state.stored_bytes.all().keys() == ["dee"]
  (state.stored_bytes.get("dee") else 0) - (before.stored_bytes.get("dee") else 0)
}

test "all that's stored for a playtest counts for its designer, and a revision counts once" {
  var state = State {}
  expect bytes_added(edit state, it => add_design(edit it, "dee", 0)) > 0
  expect bytes_added(edit state, it => {
    it.designs.put(("dee", "0"), Private("dee", Design { ..duel, name: "Duel 2" }))
  }) == 4

  state.roles.put(("ann", "0"), Role { seat: 0 })
  expect bytes_added(edit state, it => add_playtest(edit it, "0")) > 0
  expect bytes_added(edit state, it => add_ruling(edit it, 1)) > 0
  expect bytes_added(edit state, it => decide(edit it, 1)) > 0
}

// A stop can't be refused, so what it stores has to have been counted while that still could be.
test "wherever a game is stopped, that only adds its closing line to the total" (seed: u32) {
  var rng = random.new(seed), played = random_games.start(edit rng), state = State {}
  playtest = Playtest { setup: played.setup, designer: "dee", instructor: "ivy" }
  state.roles.put(("dee", "0"), Role { is_designer: true })
  state.playtests.put("0", Private("0", playtest))
  for _ in 0..100 {
    if played.board.stage is :over(_) { break }
    _ = bytes_added(edit state, it => playtests.save(edit it, "0", played, Moment.epoch()))
    played = referee.resume(played.setup, played.game())

    var stopped = copy played, after_stop = copy state, after_line = copy state
    stopped.stop()
    closing = stopped.log.last() else panic("a stop is logged")
    expect bytes_added(edit after_stop, it => playtests.save(edit it, "0", stopped, Moment.epoch()))
      <= bytes_added(edit after_line, it => it.log.put(("0", 0), Private("0", closing)))

    playing.give(edit played, random_games.any_answer(edit rng, playing.offered(played)))
  }
}

test "a chain that was saved before chains were counted gives back no room when it ends" {
  var state = State {}, spending = playing.deal(["Spend", "Blank"])
  playing.say(edit spending, ["Spend"])
  add_playtest(edit state, "0")
  state.games.put("0", Private("0", spending.game()))
  expect not spending.board.chain.is_over()

  spending.stop()
  expect bytes_added(edit state, it => it.games.put("0", Private("0", spending.game()))) == 0
}
