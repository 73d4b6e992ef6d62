// Makes one answer skip as many players as the limits allow on the built server, with as many
// prices as there can be behind each skip.
import /src/design {
  Card, Cost, CostChange, Counter, Design, Effect, Name, Pattern, Phase, Scale, Trigger,
}
import ./built
import ./names { card_names }
import ./people { enroll, max_players }

const counters = 16
const phases = 12
const charms = 118

// A chain pauses once it has 100 effects.
const rounds = 98

fn counter_name(at: Int) -> Name { "{at}".pad_start(60, '.') }

// A response that costs 1 of every counter, and has four cost changes that add up to nothing.
fn charm(number: Int) -> Card {
  rise = CostChange { counter: counter_name(counters - 1), plus: 1 }
  fall = CostChange { ..rise, plus: -1 }
  Card {
    name: "Charm {number}",
    is_response: true,
    cost: List.filled_by(counters, at => Cost { counter: counter_name(at) }),
    cost_changes: [rise, fall, rise, fall],
  }
}

// A gain lights it, and it then triggers itself until it has counted down to 0.
fn fuse() -> Card {
  one_less = Effect { do: :gain, counter: counter_name(0), of_event: Scale { plus: -1 } }
  Card { name: "Fuse", triggers: [Trigger { when: Pattern { event: :gain }, effect: one_less }] }
}

// A player can pay for just one of each charm, and every phase lights the Fuse.
fn largest_design() -> Design {
  light = Effect { do: :gain, counter: counter_name(0), amount: rounds }
  Design {
    name: "Quiet",
    phases: List.filled_by(phases, at => Phase {
      name: "p{at}",
      effects: [light],
      plays: if at == 0 { 120 } else { 0 },
    }),
    counters: List.filled_by(counters, at => Counter { name: counter_name(at), start: charms }),
    cards: List.filled_by(charms, charm) + [fuse(), Card { name: "Blank" }],
    starting_hand: 120,
  }
}

fn main() {
  server = built.start()
  (class, design) = (enroll(), largest_design())
  id = class.begin(design, _ => card_names(design))
  for seat, player in class.players {
    for _ in 0..charms { player.choose(id, "Play Charm") }
    if seat == max_players - 1 { player.choose(id, "Play Fuse") }
    player.choose(id, "Pass")
  }

  // That last pass ran every phase, and skipped every player in each of its rounds.
  seen = class.players[0].view(id)
  if seen.prompt?.number != max_players * (charms + 1) + 2 or not seen.pending.is_empty() {
    panic("the first player should be asked for their next play")
  }

  gained = class.dee.view(id).players[max_players - 1].counters.get(counter_name(0))
  if gained != phases * rounds * (rounds + 1) / 2 {
    panic("the Fuse didn't burn down in each phase")
  }

  server.shut_down()
}
