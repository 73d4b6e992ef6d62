// Makes one answer apply as many replacements as it can without a pause on the built server, with
// as many others in play as the limits allow.
import ./built
import ./names { long_name }
import ./people { enroll, max_players }

const hand = 120
const phases = 11
const effects = 8

// Each has four replacements, so a phase's effects are replaced 992 times.
const pluses = 31

// Plus adds 1 to a gain four times. Idle is only ruled out by the last letter of its phase.
fn largest_design() -> Text {
  counter = `"counter":"` + long_name(0) + `"`
  instead = `"instead":{"do":"gain","of_event":{"plus":1},` + counter + "}"
  plus = List.filled_by(4, at => {
    `{"when":{"event":"gain",` + counter + "}," + instead + `,"priority":` + "{at}" + "}"
  })

  when = `"when":{"event":"gain","phase":"` + long_name(phases) + `",` + counter + "}"
  idle = List.filled(4, "\{" + when + `,"priority":9}`)
  gains = List.filled(effects, `{"do":"gain",` + counter + "}").join(",")
  busy = List.filled_by(phases, at => `{"name":"` + long_name(at) + `","effects":[` + gains + "]}")
  `{"name":"Replaced","starting_hand":120,"counters":[{"name":"`
    + long_name(0)
    + `"}],"phases":[{"plays":120,"name":"`
    + long_name(phases)
    + `"},`
    + busy.join(",")
    + `],"cards":[{"name":"Plus","replacements":[`
    + plus.join(",")
    + `]},{"name":"Idle","copies":119,"replacements":[`
    + idle.join(",")
    + "]}]}"
}

// Only the last player has any Plus.
fn deck(seat: Int) -> List<Text> {
  count = if seat == max_players - 1 { pluses } else { 0 }
  List<Text>.filled(count, "Plus") + List<Text>.filled(hand - count, "Idle")
}

fn main() {
  server = built.start()
  class = enroll()
  id = class.begin(largest_design(), deck)
  for player in class.players {
    for _ in 0..hand { player.choose(id, "Play") }
  }

  // That last play ran every other phase.
  seen = class.dee.view(id)
  gained = seen.players[max_players - 1].counters.get(long_name(0))
  if gained != phases * effects * (1 + 4 * pluses) or not seen.pending.is_empty() {
    panic("each effect should have had every Plus, and resolved with no ruling")
  }

  server.shut_down()
}
