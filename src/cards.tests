// The cards that tests play with, as a designer would write them. A name means the same card in
// every test.
import json

// A card's members, apart from its name and its copies. Each group is in alphabetical order.
fn powers(name: Str) -> Text {
  match name {
    // Cards with just their own effects
    "Blank" => ""
    "Blast" => `"effects":[{"do":"lose","counter":"life","amount":5,"who":"chosen_opponent"}]`
    "Coin" => `"effects":[{"do":"gain","counter":"gold"}]`
    "Cram" => `"effects":[{"do":"draw","amount":5}]`
    "Doom" => `"effects":[{"do":"lose","counter":"life","amount":10},{"do":"draw"}]`
    "Feast" => `"effects":` + repeated(8, `{"do":"gain","counter":"mana"}`)
    "Fizzle" => `"effects":[{"do":"cancel"},{"do":"draw"}]`
    "Go" => `"effects":[{"do":"gain","counter":"mana"}]`
    "Heal" => `"effects":[{"do":"gain","counter":"life","who":"chosen_player"}]`
    "Jab" => `"effects":[{"do":"lose","counter":"life","who":"chosen_opponent"}]`
    "Rob" => `"effects":[{"do":"discard","amount":2,"who":"chosen_opponent"}]`
    "Ruin" => `"effects":[{"do":"lose","counter":"life","amount":1000000,"who":"chosen_opponent"}]`
    "Seesaw" => `"effects":[{"do":"gain","counter":"gold"},{"do":"lose","counter":"gold"},{"do":"gain","counter":"gold"}]`
    "Smash" => `"effects":[{"do":"destroy"}]`
    "Spark" => `"effects":[{"do":"lose","counter":"life","amount":2,"who":"chosen_opponent"}]`
    "Spend" =>
      `"effects":[{"do":"gain","counter":"gold"},{"do":"lose","counter":"gold","amount":3}]`
    "Steal" => `"effects":[{"do":"lose","counter":"gold","amount":2,"who":"chosen_opponent"}]`
    "Study" => `"effects":[{"do":"draw","amount":2},{"do":"discard"}]`

    // Responses
    "Bribe" => `"discard_cost":2,"is_response":true,"effects":[{"do":"cancel"}]`
    "Deny" => `"is_response":true,"effects":[{"do":"cancel"}]`
    "Martyr" =>
      `"cost":[{"counter":"life","amount":5}],"is_response":true,"effects":[{"do":"cancel"}]`
    "Parry" => `"is_response":true,"cost":[{"counter":"gold"}],"effects":[{"do":"cancel"}]`
    "Ransom" => `"discard_cost":3,"is_response":true,"effects":[{"do":"cancel"}]`
    "Salve" => `"is_response":true,"effects":[{"do":"gain","counter":"life","amount":3}]`
    "Veto" =>
      `"cost":[{"counter":"mana","amount":2}],"is_response":true,"effects":[{"do":"cancel"}]`

    // Triggers
    "Backlash" => `"triggers":[{"when":{"event":"cancel"},"effect":{"do":"cancel"}},{"when":{"event":"cancel"},"effect":{"do":"draw"}}]`
    "Boom" => `"triggers":[{"when":{"event":"gain"},"effect":{"do":"gain","counter":"gold","of_event":{"times":100}}}]`
    "Ebb" => `"triggers":[{"when":{"event":"gain","counter":"life"},"effect":{"do":"lose","counter":"life","who":"that_player"}}]`
    "Echo" => `"triggers":[{"when":{"event":"gain"},"effect":{"do":"gain","counter":"mana"}}]`
    "Flow" => `"triggers":[{"when":{"event":"lose","counter":"life"},"effect":{"do":"gain","counter":"life","who":"that_player"}}]`
    "Greed" => `"triggers":[{"when":{"event":"gain"},"effect":{"do":"gain","counter":"gold"}}]`
    "Idol" => `"triggers":[{"when":{"event":"cancel","who":"you"},"effect":{"do":"draw"}}]`
    "Leech" =>
      `"triggers":[{"when":{"event":"lose"},"effect":{"do":"gain","counter":"life","of_event":{}}}]`
    "Mend" => `"triggers":[{"when":{"event":"lose"},"effect":{"do":"gain","counter":"life"}}]`
    "Mine" =>
      `"triggers":[{"when":{"event":"phase","who":"you"},"effect":{"do":"gain","counter":"gold"}}]`
    "Rags" => `"triggers":[{"when":{"event":"discard"},"effect":{"do":"gain","counter":"gold","of_event":{}}}]`
    "Siphon" => `"triggers":[{"when":{"event":"lose","who":"opponent","counter":"life"},"effect":{"do":"gain","counter":"life","of_event":{}}}]`
    "Spy" => `"triggers":[{"when":{"event":"play","who":"opponent"},"effect":{"do":"gain","counter":"mana"}}]`
    "Swarm" => `"triggers":`
      + repeated(4, `{"when":{"event":"lose"},"effect":{"do":"gain","counter":"mana"}}`)
    "Tap" => `"triggers":[{"when":{"event":"lose"},"effect":{"do":"gain","counter":"mana"}}]`
    "Toll" => `"triggers":[{"when":{"event":"lose"},"effect":{"do":"gain","counter":"gold"}}]`
    "Trap" => `"triggers":[{"when":{"event":"play"},"effect":{"do":"gain","counter":"gold","who":"chosen_player"}}]`
    "Wake" => `"triggers":[{"when":{"event":"destroy"},"effect":{"do":"gain","counter":"life"}}]`

    // Replacements
    "Armor" => `"replacements":[{"when":{"event":"lose"},"instead":{"do":"lose","counter":"life","who":"that_player","of_event":{"plus":-1}}}]`
    "Bless" => `"replacements":[{"when":{"event":"lose"},"instead":{"do":"gain","counter":"life","who":"that_player"}}]`
    "Boost" => `"replacements":[{"when":{"event":"gain"},"instead":{"do":"gain","counter":"mana","amount":2}}]`
    "Curse" => `"replacements":[{"when":{"event":"gain"},"instead":{"do":"lose","counter":"life","who":"that_player"}}]`
    "Double" => `"replacements":[{"when":{"event":"lose"},"instead":{"do":"lose","counter":"life","who":"that_player","of_event":{"times":2}}}]`
    "Frenzy" => `"replacements":[{"when":{"event":"lose"},"instead":{"do":"lose","counter":"life","who":"that_player","of_event":{"times":100}}}]`
    "Fury" => `"replacements":[{"when":{"event":"lose","who":"opponent","counter":"life"},"instead":{"do":"lose","counter":"life","who":"that_player","of_event":{"times":2}}}]`
    "Gamble" => `"replacements":[{"when":{"event":"lose"}},{"when":{"event":"lose"},"instead":{"do":"gain","counter":"gold"}}]`
    "Plus" => `"replacements":[{"when":{"event":"gain"},"instead":{"do":"gain","counter":"mana","of_event":{"plus":1}}}]`
    "Rage" => `"replacements":[{"when":{"event":"lose"},"instead":{"do":"lose","counter":"life","who":"that_player","of_event":{"times":2}}},{"when":{"event":"lose"},"instead":{"do":"lose","counter":"life","who":"that_player","of_event":{"plus":2}}}]`
    "Rooted" => `"replacements":[{"when":{"event":"destroy","who":"you"}}]`
    "Shield" => `"replacements":[{"when":{"event":"lose","who":"you","counter":"life"}}]`
    "Trade" => `"replacements":[{"when":{"event":"draw"},"instead":{"do":"gain","counter":"mana","of_event":{}}}]`
    "Ward" => `"replacements":[{"when":{"event":"lose"},"priority":1}]`

    // Cards with a cost
    "Bleed" => `"cost":[{"counter":"life","amount":5},{"counter":"gold","amount":0}]`
    "Bolt" => `"cost":[{"counter":"mana"}],"effects":[{"do":"lose","counter":"life","who":"chosen_opponent"}]`
    "Fireball" => `"cost":[{"counter":"mana","amount":4}],"effects":[{"do":"lose","counter":"life","amount":3,"who":"chosen_opponent"}]`
    "Oath" => `"cost":[{"counter":"life","amount":2}],"discard_cost":2,"effects":[{"do":"gain","counter":"mana","amount":3}]`
    "Pact" => `"cost":[{"counter":"life","amount":2}],"discard_cost":1,"effects":[{"do":"gain","counter":"mana","amount":3}]`
    "Ritual" => `"cost":[{"counter":"gold"},{"counter":"life"}],"discard_cost":2`
    "Scar" => `"cost":[{"counter":"life"}],"triggers":[{"when":{"event":"lose","who":"you","counter":"life"},"effect":{"do":"gain","counter":"mana"}}]`
    "Tithe" => `"cost":[{"counter":"gold"},{"counter":"life","amount":3}]`

    // Cost changes
    "Balm" => `"cost_changes":[{"who":"you","counter":"life","plus":-3}]`
    "Lens" =>
      `"cost":[{"counter":"mana"}],"cost_changes":[{"who":"you","counter":"mana","plus":-1}]`
    "Levy" => `"cost_changes":[{"who":"opponent","counter":"gold","plus":1}]`
    "Plague" => `"cost_changes":[{"counter":"life","plus":2}]`
    "Prism" => `"cost_changes":[{"who":"you","counter":"mana","plus":-1}]`
    "Tax" => `"cost_changes":[{"who":"opponent","counter":"mana","plus":1}]`

    _ => panic("no card is named {name}")
  }
}

pub fn repeated(count: Size, item: Str) -> Text { "[" + List.filled(count, item).join(",") + "]" }

// The cards that are named, in that order, as JSON. One that's named twice has two copies.
pub fn listed(names: Str) -> Text {
  cards = names.words().list().group_by(name => Text(name)).map((name, copies) => {
    var members: List<Text> = [`"name":` + json.quote(name)]
    if copies.size > 1 { members.push(`"copies":` + "{copies.size}") }
    if powers(name) != "" { members.push(powers(name)) }
    "\{" + members.join(",") + "}"
  })

  "[" + cards.join(",") + "]"
}
