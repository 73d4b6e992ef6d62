// Makes one answer apply as many replacements as it can without a pause on the built server, with
// as many others in play as the limits allow.
import exec
import json { Json }
import ./built { Made, Seat, choose, join, start }

data Table is Json { players: List<Player>, pending: List<Text> }
data Player { counters: Map<Text, Int> }

const players = 6
const hand = 120
const phases = 11
const effects = 8

// Each has four replacements, so a phase's effects are replaced 992 times.
const pluses = 31

fn long_name(number: Int) -> Text { "😀".repeat(57) + number.zero_pad(3) }

// Plus adds 1 to a gain four times. Idle is only ruled out by the last letter of its phase.
fn largest_design() -> Text {
  counter = `"counter":"` + long_name(0) + `"`
  instead = `"instead":{"do":"gain","of_event":{"plus":1},` + counter + "}"
  plus = List.filled_by(4, at => {
    `{"when":{"event":"gain",` + counter + "}," + instead + `,"priority":` + "{at}" + "}"
  })

  when = `"when":{"event":"gain","phase":"` + long_name(phases) + `",` + counter + "}"
  idle = List.filled(4, "\{" + when + `,"priority":9}`)
  gains = List.filled(effects, `{"do":"gain",` + counter + "}").join(",")
  busy = List.filled_by(phases, at => `{"name":"` + long_name(at) + `","effects":[` + gains + "]}")
  `{"name":"Replaced","starting_hand":120,"counters":[{"name":"`
    + long_name(0)
    + `"}],"phases":[{"plays":120,"name":"`
    + long_name(phases)
    + `"},`
    + busy.join(",")
    + `],"cards":[{"name":"Plus","replacements":[`
    + plus.join(",")
    + `]},{"name":"Idle","copies":119,"replacements":[`
    + idle.join(",")
    + "]}]}"
}

fn main() {
  var server = start()
  (dee, clients) = (join("dee"), List.filled_by(players, seat => join("player{seat}")))
  design = dee.post_json<Made>("/designs", largest_design()).id
  seats = List.filled_by(players, seat => Seat {
    name: "player{seat}",
    deck: List.filled_by(hand, at => if seat == players - 1 and at < pluses {
      "Plus"
    } else {
      "Idle"
    }),
  })

  new = json.object().put("design", design).put("instructor", "dee").put("players", seats).finish()
  id = dee.post_json<Made>("/playtests", new).id
  for client in clients {
    for _ in 0..hand { choose(client, id, "Play") }
  }

  // That last play ran every other phase.
  seen = dee.get_json<Table>("/playtests/{id}")
  gained = seen.players[players - 1].counters.get(long_name(0))
  if gained != phases * effects * (1 + 4 * pluses) or not seen.pending.is_empty() {
    panic("each effect should have had every Plus, and resolved with no ruling")
  }

  if exec.stop(server, :term, 10s) is not :exited(0) { panic("the server didn't stop cleanly") }
}
