// Makes one answer skip as many players as the limits allow on the built server, with as many
// prices as there can be behind each skip.
import exec
import json { Json }
import ./built { Made, Seat, View, choose, join, start }

data Table is Json { players: List<Player> }
data Player { counters: Map<Text, Int> }

const players = 6
const counters = 16
const phases = 12
const charms = 118

// A chain pauses once it has 100 effects.
const rounds = 98

fn counter_name(at: Int) -> Text { "{at}".pad_start(60, '.') }

fn card_names() -> List<Text> {
  List.filled_by(charms, at => "Charm {at}") + ["Fuse", "Blank"]
}

// Each charm is a response that costs 1 of every counter, and has four cost changes that add up to
// nothing. A player can pay for just one of each. Every phase lights the Fuse, which then triggers
// itself until it has counted down to 0.
fn largest_design() -> Text {
  cost = List.filled_by(counters, at => json.object().put("counter", counter_name(at)).finish())
  changes = [1, -1, 1, -1].map(plus => {
    json.object().put("counter", counter_name(counters - 1)).put("plus", plus).finish()
  })

  powers =
    `"is_response":true,"cost":[` + cost.join(",") + `],"cost_changes":[` + changes.join(",") + "]}"
  gain = `{"do":"gain","counter":"` + counter_name(0) + `",`
  fuse = `{"when":{"event":"gain"},"effect":` + gain + `"of_event":{"plus":-1}}}`
  cards = card_names()[..charms].map(name => `{"name":"` + name + `",` + powers)
    + [`{"name":"Fuse","triggers":[` + fuse + "]}", `{"name":"Blank"}`]

  each_counter = List.filled_by(counters, at => {
    json.object().put("name", counter_name(at)).put("start", charms).finish()
  })

  each_phase = List.filled_by(phases, at => {
    name_and_plays = json.quote("p{at}") + `,"plays":` + if at == 0 { "120" } else { "0" }
    `{"name":` + name_and_plays + `,"effects":[` + gain + `"amount":` + "{rounds}" + "}]}"
  })

  `{"name":"Quiet","starting_hand":120,"phases":[`
    + each_phase.join(",")
    + `],"counters":[`
    + each_counter.join(",")
    + `],"cards":[`
    + cards.join(",")
    + "]}"
}

fn main() {
  var server = start()
  (dee, clients) = (join("dee"), List.filled_by(players, seat => join("player{seat}")))
  design = dee.post_json<Made>("/designs", largest_design()).id
  seats = List.filled_by(players, seat => Seat { name: "player{seat}", deck: card_names() })
  new = json.object().put("design", design).put("instructor", "dee").put("players", seats).finish()
  id = dee.post_json<Made>("/playtests", new).id
  for seat, client in clients {
    for _ in 0..charms { choose(client, id, "Play Charm") }
    if seat == players - 1 { choose(client, id, "Play Fuse") }
    choose(client, id, "Pass")
  }

  // That last pass ran every phase, and skipped every player in each of its rounds.
  seen = clients[0].get_json<View>("/playtests/{id}")
  if seen.prompt?.number != players * (charms + 1) + 2 or not seen.pending.is_empty() {
    panic("the first player should be asked for their next play")
  }

  gained = dee.get_json<Table>("/playtests/{id}").players[players - 1].counters.get(counter_name(0))
  if gained != phases * rounds * (rounds + 1) / 2 {
    panic("the Fuse didn't burn down in each phase")
  }

  if exec.stop(server, :term, 10s) is not :exited(0) { panic("the server didn't stop cleanly") }
}
