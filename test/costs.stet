// Works out the most prices, and makes the largest payment, that the limits allow on the built
// server.
import /src/design {
  Amount, Card, Cost, CostChange, Counter, Design, Effect, Pattern, Phase, Trigger,
}
import ./built
import ./names { card_names }
import ./people { enroll, max_players }

const counters = 16
const engines = 118

fn cost_in_each_counter(amount: Amount) -> List<Cost> {
  List.filled_by(counters, at => Cost { counter: "counter {at}", amount })
}

// It has four triggers on any loss, and four cost changes that add up to nothing.
fn engine(number: Int) -> Card {
  gain = Effect { do: :gain, counter: "counter 0" }
  rise = CostChange { counter: "counter 15", plus: 1_000_000 }
  fall = CostChange { ..rise, plus: -1_000_000 }
  Card {
    name: "Engine {number} ".pad_end(60, '.'),
    triggers: List.filled(4, Trigger { when: Pattern { event: :lose }, effect: gain }),
    cost: cost_in_each_counter(0),
    cost_changes: [rise, fall, rise, fall],
  }
}

// Only Ritual has a price, which is in every counter.
fn largest_design() -> Design {
  ritual = Card { name: "Ritual", cost: cost_in_each_counter(1_000_000), discard_cost: 1 }
  Design {
    name: "Dear",
    phases: [Phase { name: "main", plays: 120 }],
    counters: List.filled_by(counters, at => Counter { name: "counter {at}", start: 1_000_000 }),
    cards: List.filled_by(engines, engine) + [ritual, Card { name: "Blank" }],
    starting_hand: 120,
  }
}

fn main() {
  var server = built.start()
  (class, design) = (enroll(), largest_design())
  id = class.begin(design, _ => card_names(design))
  class.play_round(id, "Engine", engines)

  // The payment is really on the disk while it waits for its ruling.
  class.players[0].choose(id, "Play Ritual (1000000 counter 0, 1000000 counter 1,")
  class.players[0].choose(id, "Discard Blank")
  server.kill_and_restart()

  // Each counter that was paid triggers every engine four times.
  class.dee.choose(id, "Paying triggers effects")
  if class.dee.view(id).pending.size != counters * max_players * engines * 4 {
    panic("effects are lost")
  }

  if not class.dee.stop(id).pending.is_empty() { panic("effects are left pending") }
  server.shut_down()
}
