// Works out the most prices, and makes the largest payment, that the limits allow on the built
// server.
import exec
import json
import ./built { Made, Seat, View, choose, join, start }

const players = 6
const counters = 16
const engines = 118

fn card_names() -> List<Text> {
  List.filled_by(engines, at => "Engine {at} ".pad_end(60, '.')) + ["Ritual", "Blank"]
}

fn cost_of_each_counter(amount: Int) -> Text {
  entries = List.filled_by(counters, at => {
    json.object().put("counter", "counter {at}").put("amount", amount).finish()
  })

  `"cost":[` + entries.join(",") + "]"
}

// Each engine has four triggers on any loss, and four cost changes that add up to nothing. Only
// Ritual has a price, which is in every counter.
fn largest_design() -> Text {
  trigger = `{"when":{"event":"lose"},"effect":{"do":"gain","counter":"counter 0"}}`
  changes = `{"counter":"counter 15","plus":1000000},{"counter":"counter 15","plus":-1000000}`
  powers = cost_of_each_counter(0)
    + `,"triggers":[`
    + List.filled(4, trigger).join(",")
    + `],"cost_changes":[`
    + List.filled(2, changes).join(",")
    + "]}"
  cards = card_names()[..engines].map(name => `{"name":"` + name + `",` + powers) + [
    `{"name":"Ritual","discard_cost":1,` + cost_of_each_counter(1_000_000) + "}",
    `{"name":"Blank"}`,
  ]

  each_counter = List.filled_by(counters, at => {
    json.object().put("name", "counter {at}").put("start", 1_000_000).finish()
  })

  `{"name":"Dear","starting_hand":120,"phases":[{"name":"main","plays":120}],"counters":[`
    + each_counter.join(",")
    + `],"cards":[`
    + cards.join(",")
    + "]}"
}

fn main() {
  var server = start()
  (dee, clients) = (join("dee"), List.filled_by(players, seat => join("player{seat}")))
  design = dee.post_json<Made>("/designs", largest_design()).id
  seats = List.filled_by(players, seat => Seat { name: "player{seat}", deck: card_names() })
  new = json.object().put("design", design).put("instructor", "dee").put("players", seats).finish()
  id = dee.post_json<Made>("/playtests", new).id
  for client in clients {
    for _ in 0..engines { choose(client, id, "Play Engine") }
    choose(client, id, "Pass")
  }

  // The payment is really on the disk while it waits for its ruling.
  choose(clients[0], id, "Play Ritual (1000000 counter 0, 1000000 counter 1,")
  choose(clients[0], id, "Discard Blank")
  _ = exec.stop(server, :kill, 0s)
  server = start()

  // Each counter that was paid triggers every engine four times.
  choose(dee, id, "Paying triggers effects")
  if dee.get_json<View>("/playtests/{id}").pending.size != counters * players * engines * 4 {
    panic("effects are lost")
  }

  if not dee.post_json<View>("/playtests/{id}/stop", "\{}").pending.is_empty() {
    panic("effects are left pending")
  }

  if exec.stop(server, :term, 10s) is not :exited(0) { panic("the server didn't stop cleanly") }
}
