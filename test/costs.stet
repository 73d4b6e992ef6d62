// Works out the most prices, and makes the largest payment, that the limits allow on the built
// server.
import json
import ./built
import ./people { enroll, max_players }

const counters = 16
const engines = 118

fn card_names() -> List<Text> {
  List.filled_by(engines, at => "Engine {at} ".pad_end(60, '.')) + ["Ritual", "Blank"]
}

fn cost_of_each_counter(amount: Int) -> Text {
  entries = List.filled_by(counters, at => {
    json.object().put("counter", "counter {at}").put("amount", amount).finish()
  })

  `"cost":[` + entries.join(",") + "]"
}

// Each engine has four triggers on any loss, and four cost changes that add up to nothing. Only
// Ritual has a price, which is in every counter.
fn largest_design() -> Text {
  trigger = `{"when":{"event":"lose"},"effect":{"do":"gain","counter":"counter 0"}}`
  changes = `{"counter":"counter 15","plus":1000000},{"counter":"counter 15","plus":-1000000}`
  powers = cost_of_each_counter(0)
    + `,"triggers":[`
    + List.filled(4, trigger).join(",")
    + `],"cost_changes":[`
    + List.filled(2, changes).join(",")
    + "]}"
  cards = card_names()[..engines].map(name => `{"name":"` + name + `",` + powers) + [
    `{"name":"Ritual","discard_cost":1,` + cost_of_each_counter(1_000_000) + "}",
    `{"name":"Blank"}`,
  ]

  each_counter = List.filled_by(counters, at => {
    json.object().put("name", "counter {at}").put("start", 1_000_000).finish()
  })

  `{"name":"Dear","starting_hand":120,"phases":[{"name":"main","plays":120}],"counters":[`
    + each_counter.join(",")
    + `],"cards":[`
    + cards.join(",")
    + "]}"
}

fn main() {
  var server = built.start()
  class = enroll()
  id = class.begin(largest_design(), _ => card_names())
  class.play_round(id, "Engine", engines)

  // The payment is really on the disk while it waits for its ruling.
  class.players[0].choose(id, "Play Ritual (1000000 counter 0, 1000000 counter 1,")
  class.players[0].choose(id, "Discard Blank")
  server.kill_and_restart()

  // Each counter that was paid triggers every engine four times.
  class.dee.choose(id, "Paying triggers effects")
  if class.dee.view(id).pending.size != counters * max_players * engines * 4 {
    panic("effects are lost")
  }

  if not class.dee.stop(id).pending.is_empty() { panic("effects are left pending") }
  server.shut_down()
}
