// Makes one answer skip as many players as the limits allow on the built server, with as many
// prices as there can be behind each skip.
import json
import ./built
import ./people { enroll, max_players }

const counters = 16
const phases = 12
const charms = 118

// A chain pauses once it has 100 effects.
const rounds = 98

fn counter_name(at: Int) -> Text { "{at}".pad_start(60, '.') }

fn card_names() -> List<Text> {
  List.filled_by(charms, at => "Charm {at}") + ["Fuse", "Blank"]
}

// Each charm is a response that costs 1 of every counter, and has four cost changes that add up to
// nothing. A player can pay for just one of each. Every phase lights the Fuse, which then triggers
// itself until it has counted down to 0.
fn largest_design() -> Text {
  cost = List.filled_by(counters, at => json.object().put("counter", counter_name(at)).finish())
  changes = [1, -1, 1, -1].map(plus => {
    json.object().put("counter", counter_name(counters - 1)).put("plus", plus).finish()
  })

  powers =
    `"is_response":true,"cost":[` + cost.join(",") + `],"cost_changes":[` + changes.join(",") + "]}"
  gain = `{"do":"gain","counter":"` + counter_name(0) + `",`
  fuse = `{"when":{"event":"gain"},"effect":` + gain + `"of_event":{"plus":-1}}}`
  cards = card_names()[..charms].map(name => `{"name":"` + name + `",` + powers)
    + [`{"name":"Fuse","triggers":[` + fuse + "]}", `{"name":"Blank"}`]

  each_counter = List.filled_by(counters, at => {
    json.object().put("name", counter_name(at)).put("start", charms).finish()
  })

  each_phase = List.filled_by(phases, at => {
    name_and_plays = json.quote("p{at}") + `,"plays":` + if at == 0 { "120" } else { "0" }
    `{"name":` + name_and_plays + `,"effects":[` + gain + `"amount":` + "{rounds}" + "}]}"
  })

  `{"name":"Quiet","starting_hand":120,"phases":[`
    + each_phase.join(",")
    + `],"counters":[`
    + each_counter.join(",")
    + `],"cards":[`
    + cards.join(",")
    + "]}"
}

fn main() {
  server = built.start()
  class = enroll()
  id = class.begin(largest_design(), _ => card_names())
  for seat, player in class.players {
    for _ in 0..charms { player.choose(id, "Play Charm") }
    if seat == max_players - 1 { player.choose(id, "Play Fuse") }
    player.choose(id, "Pass")
  }

  // That last pass ran every phase, and skipped every player in each of its rounds.
  seen = class.players[0].view(id)
  if seen.prompt?.number != max_players * (charms + 1) + 2 or not seen.pending.is_empty() {
    panic("the first player should be asked for their next play")
  }

  gained = class.dee.view(id).players[max_players - 1].counters.get(counter_name(0))
  if gained != phases * rounds * (rounds + 1) / 2 {
    panic("the Fuse didn't burn down in each phase")
  }

  server.shut_down()
}
