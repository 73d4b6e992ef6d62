// Plays the largest game that the limits allow on the built server, with real sockets and files.
import json { Json }
import ./built
import ./people { enroll, max_players }

data Trace is Json { items: List<Traced> }
data Traced { issue: Text, options: List<Text>, pending: List<Text> }

const engines = 118

fn card_names() -> List<Text> {
  List.filled_by(engines, at => "Engine {at} ".pad_end(60, '.')) + ["Study", "Coin"]
}

// Each engine has four triggers on a draw, and four replacements of a gain of gold. Each of the
// last eleven phases has eight effects, which every engine is checked against.
fn largest_design() -> Text {
  trigger = `{"when":{"event":"draw"},"effect":{"do":"gain","counter":"life"}}`
  replacement =
    `{"when":{"event":"gain","counter":"gold"},"instead":{"do":"gain","counter":"gold"}}`
  powers = `"triggers":[`
    + List.filled(4, trigger).join(",")
    + `],"replacements":[`
    + List.filled(4, replacement).join(",")
    + "]}"
  cards = card_names()[..engines].map(name => `{"name":"` + name + `",` + powers) + [
    `{"name":"Study","effects":[{"do":"draw"}]}`,
    `{"name":"Coin","effects":[{"do":"gain","counter":"gold"}]}`,
  ]

  effects = List.filled(8, `{"do":"gain","counter":"life"}`).join(",")
  phases = List.filled_by(11, at => `{"name":"p` + "{at}" + `","effects":[` + effects + "]}")
  `{"name":"Large","starting_hand":119,"counters":[{"name":"life"},{"name":"gold"}],`
    + `"phases":[{"name":"main","plays":120},`
    + phases.join(",")
    + `],"cards":[`
    + cards.join(",")
    + "]}"
}

// The first player holds Study and the second Coin, and the other card is left in the deck.
fn deck(seat: Int) -> List<Text> {
  var names = card_names()
  if seat == 1 { names.swap(engines, engines + 1) }
  names
}

fn main() {
  var server = built.start()
  class = enroll()
  id = class.begin(largest_design(), deck)
  class.play_round(id, "Engine", engines)

  // One draw triggers every engine four times, and the pause is really on the disk.
  class.players[0].choose(id, "Play Study")
  server.kill_and_restart()
  if class.dee.view(id).pending.size != max_players * engines * 4 { panic("effects are lost") }
  class.dee.choose(id, "Cancel every")
  class.players[0].choose(id, "Pass")

  // As many replacements conflict over one gain.
  class.players[1].choose(id, "Play Coin")
  for _ in 0..10 { class.dee.choose(id, "player5") }
  traced = class.dee.get<Trace>("/playtests/{id}/trace").items
  issues = traced.map(item => item.issue)
  if issues != ["chain_limit"] + List<Text>.filled(11, "replacement_order") {
    panic("the trace is {issues}")
  }

  if traced[0].pending.size != 20 or traced[1].options.size != 20 {
    panic("a ruling should list its first 20 pending effects and options")
  }

  _ = class.dee.stop(id)
  server.shut_down()
}
