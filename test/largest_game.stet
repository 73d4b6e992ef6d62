// Plays the largest game that the limits allow on the built server, with real sockets and files.
import exec
import json { Json }
import ./built { Made, Seat, View, choose, join, start }

data Trace is Json { items: List<Traced> }
data Traced { issue: Text, options: List<Text>, pending: List<Text> }

const players = 6
const engines = 118

fn card_names() -> List<Text> {
  List.filled_by(engines, at => "Engine {at} ".pad_end(60, '.')) + ["Study", "Coin"]
}

// Each engine has four triggers on a draw, and four replacements of a gain of gold. Each of the
// last eleven phases has eight effects, which every engine is checked against.
fn largest_design() -> Text {
  trigger = `{"when":{"event":"draw"},"effect":{"do":"gain","counter":"life"}}`
  replacement =
    `{"when":{"event":"gain","counter":"gold"},"instead":{"do":"gain","counter":"gold"}}`
  powers = `"triggers":[`
    + List.filled(4, trigger).join(",")
    + `],"replacements":[`
    + List.filled(4, replacement).join(",")
    + "]}"
  cards = card_names()[..engines].map(name => `{"name":"` + name + `",` + powers) + [
    `{"name":"Study","effects":[{"do":"draw"}]}`,
    `{"name":"Coin","effects":[{"do":"gain","counter":"gold"}]}`,
  ]

  effects = List.filled(8, `{"do":"gain","counter":"life"}`).join(",")
  phases = List.filled_by(11, at => `{"name":"p` + "{at}" + `","effects":[` + effects + "]}")
  `{"name":"Large","starting_hand":119,"counters":[{"name":"life"},{"name":"gold"}],`
    + `"phases":[{"name":"main","plays":120},`
    + phases.join(",")
    + `],"cards":[`
    + cards.join(",")
    + "]}"
}

fn main() {
  var server = start()
  (dee, clients) = (join("dee"), List.filled_by(players, seat => join("player{seat}")))
  design = dee.post_json<Made>("/designs", largest_design()).id

  // The first player holds Study and the second Coin, and the other card is left in the deck.
  seats = List.filled_by(players, seat => {
    var deck = card_names()
    if seat == 1 { deck.swap(engines, engines + 1) }
    Seat { name: "player{seat}", deck }
  })

  new = json.object().put("design", design).put("instructor", "dee").put("players", seats).finish()
  id = dee.post_json<Made>("/playtests", new).id
  for client in clients {
    for _ in 0..engines { choose(client, id, "Play Engine") }
    choose(client, id, "Pass")
  }

  // One draw triggers every engine four times, and the pause is really on the disk.
  choose(clients[0], id, "Play Study")
  _ = exec.stop(server, :kill, 0s)
  server = start()
  if dee.get_json<View>("/playtests/{id}").pending.size != players * engines * 4 {
    panic("effects are lost")
  }

  choose(dee, id, "Cancel every")
  choose(clients[0], id, "Pass")

  // As many replacements conflict over one gain.
  choose(clients[1], id, "Play Coin")
  for _ in 0..10 { choose(dee, id, "player5") }
  traced = dee.get_json<Trace>("/playtests/{id}/trace").items
  issues = traced.map(item => item.issue)
  if issues != ["chain_limit"] + List<Text>.filled(11, "replacement_order") {
    panic("the trace is {issues}")
  }

  if traced[0].pending.size != 20 or traced[1].options.size != 20 {
    panic("a ruling should list its first 20 pending effects and options")
  }

  _ = dee.post_json<View>("/playtests/{id}/stop", "\{}")
  if exec.stop(server, :term, 10s) is not :exited(0) { panic("the server didn't stop cleanly") }
}
