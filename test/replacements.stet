// Makes one answer apply as many replacements as it can without a pause on the built server, with
// as many others in play as the limits allow.
import /src/design { Card, Counter, Design, Effect, Pattern, Phase, Replacement, Scale }
import ./built
import ./names { long_name }
import ./people { enroll, max_players }

const hand = 120
const phases = 11
const effects = 8

// Each has four replacements, so a phase's effects are replaced 992 times.
const pluses = 31

// It adds 1 to a gain four times.
fn plus() -> Card {
  when = Pattern { event: :gain, counter: long_name(0) }
  instead = Effect { do: :gain, counter: long_name(0), of_event: Scale { plus: 1 } }
  Card {
    name: "Plus",
    replacements: List.filled_by(4, priority => Replacement { when, instead, priority }),
  }
}

// It's only ruled out by the last letter of its phase.
fn idle() -> Card {
  when = Pattern { event: :gain, counter: long_name(0), phase: long_name(phases) }
  Card {
    name: "Idle",
    copies: 119,
    replacements: List.filled(4, Replacement { when, priority: 9 }),
  }
}

fn largest_design() -> Design {
  gains = List.filled(effects, Effect { do: :gain, counter: long_name(0) })
  busy = List.filled_by(phases, at => Phase { name: long_name(at), effects: gains })
  Design {
    name: "Replaced",
    phases: [Phase { name: long_name(phases), plays: hand }] + busy,
    counters: [Counter { name: long_name(0) }],
    cards: [plus(), idle()],
    starting_hand: hand,
  }
}

// Only the last player has any Plus.
fn deck(seat: Int) -> List<Text> {
  count = if seat == max_players - 1 { pluses } else { 0 }
  List<Text>.filled(count, "Plus") + List<Text>.filled(hand - count, "Idle")
}

fn main() {
  server = built.start()
  class = enroll()
  id = class.begin(largest_design(), deck)
  for player in class.players {
    for _ in 0..hand { player.choose(id, "Play") }
  }

  // That last play ran every other phase.
  seen = class.dee.view(id)
  gained = seen.players[max_players - 1].counters.get(long_name(0))
  if gained != phases * effects * (1 + 4 * pluses) or not seen.pending.is_empty() {
    panic("each effect should have had every Plus, and resolved with no ruling")
  }

  server.shut_down()
}
