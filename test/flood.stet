// One designer saves as much as she can on a small server, in each table that she can make grow,
// with and without idempotency keys. Everyone else still has to be able to save, and she has to be
// able to stop her game.
import /src/design {
  Card, Cost, CostChange, Counter, Design, Effect, Pattern, Phase, Replacement, Trigger,
}
import ./built
import ./filling {
  begin_with_eve, blank, busy_phases, fill_log, fill_logs, long_log, long_log_hand, until_refused,
}
import ./names { long_name }
import ./people { Person, Refused, join }

type Flood = designs | playtests | logs | rulings | passes

// The decks are empty, so each draw needs a ruling.
fn many_rulings() -> Design {
  Design {
    name: "Rulings",
    phases: [Phase { name: "main", plays: 1 }] + busy_phases(Effect { do: :draw }),
  }
}

// Every card has all that a card may have.
fn many_cards() -> Design {
  gain = Effect { do: :gain, counter: "a" }
  when = Pattern { event: :gain, counter: "a", phase: "a" }
  cards = List.filled_by(120, at => Card {
    name: "{at}",
    effects: List.filled(8, gain),
    triggers: List.filled(4, Trigger { when, effect: gain }),
    replacements: List.filled(4, Replacement { when, instead: gain }),
    cost: [Cost { counter: "a" }],
    discard_cost: 1,
    cost_changes: List.filled(4, CostChange { counter: "a", plus: 1 }),
  })

  Design {
    name: "Cards",
    phases: [Phase { name: "a", plays: 1 }],
    counters: [Counter { name: "a" }],
    cards,
  }
}

// A pass adds one line to the log, but its reply has 28 KB.
fn large_hands() -> Design {
  Design {
    name: "Hands",
    phases: [Phase { name: long_name(0), plays: 1 }],
    cards: List.filled_by(120, at => Card { name: long_name(at) }),
    starting_hand: 120,
  }
}

fn Flood.design(self) -> Design {
  match self {
    :designs | :playtests => many_cards()
    :logs => long_log()
    :rulings => many_rulings()
    :passes => large_hands()
  }
}

fn pass(player: Person, id: Str, prompt: Int) {
  if player.answer(id, prompt, 0).waiting_for is none { panic("a pass shouldn't end the game") }
}

// Returns the refusal that ends it.
fn Flood.pour(self, dee: Person, eve: Person, design_id: Str) -> Refused {
  match self {
    :designs => until_refused(() => _ = dee.save(@design()))
    :playtests => until_refused(() => _ = begin_with_eve(dee, design_id))
    :logs => until_refused(() => fill_log(dee, eve, begin_with_eve(dee, design_id), long_log_hand))
    :rulings => until_refused(() => fill_log(dee, eve, begin_with_eve(dee, design_id), 0))
    :passes => {
      pass_many_times(dee, eve, design_id) catch refused { return refused }
      fill_logs(dee, eve)
    }
  }
}

fn pass_many_times(dee: Person, eve: Person, design_id: Str) {
  id = begin_with_eve(dee, design_id)
  for prompt in 1..=6_000 {
    pass(if prompt % 2 == 1 { dee } else { eve }, id, prompt)
  }
}

// A revision adds no row, but its key is kept. So these have to be refused too, in the little room
// that a flood leaves.
fn revise_until_refused(dee: Person, design_id: Str) -> Refused {
  for _ in 0..10_000 {
    dee.revise(design_id, blank) catch refused { return refused }
  }

  Refused { status: 200, reply: "to each of 10,000 revisions" }
}

fn Flood.is_contained(self, sends_keys: Bool) -> Bool {
  server = built.start_small()
  (dee, eve, ann) = (join("dee", sends_keys), join("eve", sends_keys), join("ann", sends_keys))
  unrelated = begin_with_eve(ann, ann.save(large_hands()))
  (design_id, to_revise) = (dee.save(@design()), dee.save(blank))
  first = begin_with_eve(dee, design_id)
  var refused = @pour(dee, eve, design_id)
  if sends_keys and refused.is_for_allowance() { refused = revise_until_refused(dee, to_revise) }
  if refused.is_for_allowance() {
    _ = begin_with_eve(ann, ann.save(@design()))
    pass(ann, unrelated, 1)
    _ = ann.stop(unrelated)
    _ = dee.stop(first)
  } else {
    keys = if sends_keys { "with" } else { "without" }
    Console.print("her {@name} {keys} keys ended in {refused.status} {refused.reply}")
  }

  server.wipe()
  refused.is_for_allowance()
}

fn main() -> u8 {
  var failures = 0
  for flood in Flood.all {
    for sends_keys in [false, true] {
      if not flood.is_contained(sends_keys) { failures += 1 }
    }
  }

  u8(failures)
}
