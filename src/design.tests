// Returns the path of the field that a design is refused for, or none if it's accepted.
fn fault(members: Str) -> Text? {
  design = json.decode_strict<Design>(`{"name":"Duel",` + members + "}") catch e { return e.path }
  design.check() catch e { return error.field_of(e) }
  none
}

const main_phase = `"phases":[{"name":"main","plays":1}]`

test "a design needs a phase in which cards are played" {
  expect fault(main_phase) is none
  expect fault(`"phases":[]`) == "phases"
  expect fault(`"phases":[{"name":"upkeep"}]`) == "phases"
}

test "names are unique, and not blank" {
  expect fault(`"phases":[{"name":"a","plays":1},{"name":"a"}]`) == "phases[1].name"
  expect fault(`"phases":[{"name":" ","plays":1}]`) == "phases[0].name"
  expect fault(main_phase + `,"counters":[{"name":"a"},{"name":"a"}]`) == "counters[1].name"
}

test "a game can't be over before it starts" {
  expect fault(main_phase + `,"counters":[{"name":"life","ends_at":0}]`) == "counters[0].ends_at"
}

fn card_fault(members: Str) -> Text? {
  fault(main_phase + `,"counters":[{"name":"life"}],"cards":[{"name":"A",` + members + "}]")
}

test "a deck has room for the starting hand, and at most 120 cards" {
  expect fault(main_phase + `,"starting_hand":1`) == "starting_hand"
  expect card_fault(`"copies":120`) is none
  expect card_fault(`"copies":120},{"name":"B"`) == "cards"
}

test "an effect has just the fields that suit it" {
  (effect, field) = each(
    (`{"do":"gain"}`, ".counter"),
    (`{"do":"gain","counter":"mana"}`, ".counter"),
    (`{"do":"draw","counter":"life"}`, ".counter"),
    (`{"do":"draw","amount":-1}`, ".amount"),
    (`{"do":"draw","of_event":{}}`, ".of_event"),
    (`{"do":"draw","who":"that_player"}`, ".who"),
    (`{"do":"cancel","amount":2}`, ""),
    (`{"do":"destroy","who":"you"}`, ""),
  )

  expect card_fault(`"effects":[` + effect + "]") == "cards[0].effects[0]{field}"
}

test "a trigger names counters and phases that exist" {
  (pattern, field) = each(
    (`{"event":"lose","counter":"mana"}`, "counter"),
    (`{"event":"draw","counter":"life"}`, "counter"),
    (`{"event":"phase","phase":"dusk"}`, "phase"),
  )

  expect card_fault(`"triggers":[{"effect":{"do":"draw"},"when":` + pattern + "}]")
    == "cards[0].triggers[0].when.{field}"
}

fn replacement_fault(event: Str, instead: Str) -> Text? {
  card_fault(`"replacements":[{"when":{"event":"` + event + `"},"instead":` + instead + "}]")
}

test "a replacement replaces an effect, and asks for no target" {
  expect replacement_fault("draw", `{"do":"draw","who":"that_player","of_event":{}}`) is none
  expect replacement_fault("play", "null") == "cards[0].replacements[0].when.event"

  instead = each(
    `{"do":"destroy"}`,
    `{"do":"draw","who":"chosen_player"}`,
    `{"do":"draw","amount":1,"of_event":{}}`,
  )

  expect replacement_fault("draw", instead) == "cards[0].replacements[0].instead"
}

test "a counter ends the game at its mark, or past it" {
  life = Counter { name: "life", start: 10, ends_at: 0 }
  points = Counter { name: "points", ends_at: 5 }
  expect [-1, 0, 1, 11].map(value => life.ends_game(value)) == [true, true, false, false]
  expect [-1, 4, 5, 6].map(value => points.ends_game(value)) == [false, false, true, true]
}

test "a rule has to suit its issue" {
  expect fault(main_phase + `,"rules":{"empty_deck":"end_game"}`) is none
  expect fault(main_phase + `,"rules":{"empty_deck":"stop_at_zero"}`) == "rules.empty_deck"
}

test "a counter's own rule is one of the three answers to below_zero" {
  answer = each(Remedy.all).name
  is_answer = answer is "stop_at_zero" | "go_below_zero" | "cancel_effect"
  expect fault(main_phase + `,"counters":[{"name":"gold","below_zero":"` + answer + `"}]`)
    == if is_answer { none } else { some("counters[0].below_zero") }
}

test "a cost is 0 to 1,000,000 of a counter" {
  cost = `"cost":[{"counter":"life","amount":`
  expect card_fault(cost + each("0", "1000000") + "}]") is none
  expect card_fault(cost + each("-1", "1000001") + "}]") == "cards[0].cost[0].amount"
}

test "a card may cost up to 120 discards" {
  expect card_fault(`"discard_cost":120`) is none
  expect card_fault(`"discard_cost":121`) == "cards[0].discard_cost"
}

test "a card has up to four cost changes, each of up to 1,000,000 either way" {
  (plus, count, field) = each(
    ("-1000000", 4, none),
    ("1000000", 4, none),
    ("-1000001", 1, some("cards[0].cost_changes[0].plus")),
    ("1000001", 1, some("cards[0].cost_changes[0].plus")),
    ("1", 5, some("cards[0].cost_changes")),
  )

  changes = List.filled(count, `{"counter":"life","plus":` + plus + "}").join(",")
  expect card_fault(`"cost_changes":[` + changes + "]") == field
}
