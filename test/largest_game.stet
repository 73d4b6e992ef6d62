// Plays the largest game that the limits allow on the built server, with real sockets and files.
import json { Json }
import /src/design { Card, Counter, Design, Effect, Pattern, Phase, Replacement, Trigger }
import ./built
import ./names { card_names }
import ./people { enroll, max_players }

data Trace is Json { items: List<Traced> }
data Traced { issue: Text, options: List<Text>, pending: List<Text> }

const engines = 118

const gain_life = Effect { do: :gain, counter: "life" }
const gain_gold = Effect { do: :gain, counter: "gold" }

// It has four triggers on a draw, and four replacements of a gain of gold.
fn engine(number: Int) -> Card {
  on_gold = Pattern { event: :gain, counter: "gold" }
  Card {
    name: "Engine {number} ".pad_end(60, '.'),
    triggers: List.filled(4, Trigger { when: Pattern { event: :draw }, effect: gain_life }),
    replacements: List.filled(4, Replacement { when: on_gold, instead: gain_gold }),
  }
}

// Each of the last eleven phases has eight effects, which every engine is checked against.
fn largest_design() -> Design {
  busy = List.filled_by(11, at => Phase { name: "p{at}", effects: List.filled(8, gain_life) })
  study = Card { name: "Study", effects: [Effect { do: :draw }] }
  coin = Card { name: "Coin", effects: [gain_gold] }
  Design {
    name: "Large",
    phases: [Phase { name: "main", plays: 120 }] + busy,
    counters: [Counter { name: "life" }, Counter { name: "gold" }],
    cards: List.filled_by(engines, engine) + [study, coin],
    starting_hand: 119,
  }
}

// The first player holds Study and the second Coin, and the other card is left in the deck.
fn deck(design: Design, seat: Int) -> List<Text> {
  var names = card_names(design)
  if seat == 1 { names.swap(engines, engines + 1) }
  names
}

fn main() {
  var server = built.start()
  (class, design) = (enroll(), largest_design())
  id = class.begin(design, seat => deck(design, seat))
  class.play_round(id, "Engine", engines)

  // One draw triggers every engine four times, and the pause is really on the disk.
  class.players[0].choose(id, "Play Study")
  server.kill_and_restart()
  if class.dee.view(id).pending.size != max_players * engines * 4 { panic("effects are lost") }
  class.dee.choose(id, "Cancel every")
  class.players[0].choose(id, "Pass")

  // As many replacements conflict over one gain.
  class.players[1].choose(id, "Play Coin")
  for _ in 0..10 { class.dee.choose(id, "player5") }
  traced = class.dee.get<Trace>("/playtests/{id}/trace").items
  issues = traced.map(item => item.issue)
  if issues != ["chain_limit"] + List<Text>.filled(11, "replacement_order") {
    panic("the trace is {issues}")
  }

  if traced[0].pending.size != 20 or traced[1].options.size != 20 {
    panic("a ruling should list its first 20 pending effects and options")
  }

  _ = class.dee.stop(id)
  server.shut_down()
}
