// The cards that tests play with.
import json

pub const one_phase = `"phases":[{"name":"main","plays":9}]`

// A design with the cards that `names` mentions, in which each player has 10 life. `more` is its
// other members.
pub fn design(names: Str, more: Str) -> Text {
  cards = all.filter(card => names.words().any(name => card.starts_with(`{"name":"` + name + `"`)))
  head = `{"name":"Test","counters":[{"name":"life","start":10,"ends_at":0},{"name":"gold"}],`
  head + `"cards":[` + cards.join(",") + "]," + more + "}"
}

// A short game, in which each player has 3 life and 1 gold. The parameters are the `below_zero` of
// the design and of each counter.
pub fn skirmish(rule: Str? = none, life: Str? = none, gold: Str? = none) -> Text {
  `{"name":"Skirmish","starting_hand":2,"phases":[{"name":"main","plays":2}],`
    + `"counters":[{"name":"life","start":3,"ends_at":0`
    + own_rule(life)
    + `},{"name":"gold","start":1`
    + own_rule(gold)
    + `}],"rules":`
    + json.object().put("below_zero", rule).finish()
    + `,"cards":[`
    + skirmish_cards.join(",")
    + "]}"
}

fn own_rule(answer: Str?) -> Text { `,"below_zero":` + json.quote(answer else return "") }

const skirmish_cards: List<Str> = [
  `{"name":"Blast","effects":[{"do":"lose","counter":"life","amount":5,"who":"chosen_opponent"}]}`,
  `{"name":"Spark","effects":[{"do":"lose","counter":"life","amount":2,"who":"chosen_opponent"}]}`,
  `{"name":"Rob","effects":[{"do":"lose","counter":"gold","amount":2,"who":"chosen_opponent"}]}`,
  `{"name":"Fury","replacements":[{"when":{"event":"lose","who":"opponent","counter":"life"},"instead":{"do":"lose","counter":"life","who":"that_player","of_event":{"times":2}}}]}`,
]

// A duel whose cards have costs. Each player has 5 life and 4 mana, and 3 plays from a hand of 4.
pub fn mana_duel() -> Text {
  `{"name":"Mana","starting_hand":4,"phases":[{"name":"main","plays":3}],`
    + `"counters":[{"name":"life","start":5,"ends_at":0},{"name":"mana","start":4}],"cards":[`
    + mana_cards.join(",")
    + "]}"
}

const mana_cards: List<Str> = [
  `{"name":"Bolt","cost":[{"counter":"mana"}],"effects":[{"do":"lose","counter":"life","who":"chosen_opponent"}]}`,
  `{"name":"Fireball","cost":[{"counter":"mana","amount":4}],"effects":[{"do":"lose","counter":"life","amount":3,"who":"chosen_opponent"}]}`,
  `{"name":"Deny","cost":[{"counter":"mana","amount":2}],"is_response":true,"effects":[{"do":"cancel"}]}`,
  `{"name":"Pact","cost":[{"counter":"life","amount":2}],"discard_cost":1,"effects":[{"do":"gain","counter":"mana","amount":3}]}`,
  `{"name":"Lens","cost":[{"counter":"mana"}],"cost_changes":[{"who":"you","counter":"mana","plus":-1}]}`,
  `{"name":"Tax","cost_changes":[{"who":"opponent","counter":"mana","plus":1}]}`,
  `{"name":"Ward","replacements":[{"when":{"event":"lose","who":"you","counter":"life"}}]}`,
  `{"name":"Leech","triggers":[{"when":{"event":"lose","who":"opponent","counter":"life"},"effect":{"do":"gain","counter":"life","of_event":{}}}]}`,
  `{"name":"Spy","triggers":[{"when":{"event":"play","who":"opponent"},"effect":{"do":"gain","counter":"mana"}}]}`,
  `{"name":"Scar","cost":[{"counter":"life"}],"triggers":[{"when":{"event":"lose","who":"you","counter":"life"},"effect":{"do":"gain","counter":"mana"}}]}`,
]

// A duel in which each player has 5 life and this much mana, and 3 plays from a hand of 3. If
// `bribe_cost` is given, there's a second response, Bribe, with those members.
pub fn response_duel(mana: Int = 1, bribe_cost: Str? = none) -> Text {
  var cards = response_cards.join(",")
  if bribe_cost is some(cost) {
    cards += `,{"name":"Bribe","is_response":true,"effects":[{"do":"cancel"}],` + cost + "}"
  }

  `{"name":"Responses","starting_hand":3,"phases":[{"name":"main","plays":3}],`
    + `"counters":[{"name":"life","start":5,"ends_at":0},{"name":"mana","start":`
    + "{mana}"
    + `}],"cards":[`
    + cards
    + "]}"
}

const response_cards: List<Str> = [
  `{"name":"Bolt","cost":[{"counter":"mana"}],"effects":[{"do":"lose","counter":"life","who":"chosen_opponent"}]}`,
  `{"name":"Spark","effects":[{"do":"lose","counter":"life","who":"chosen_opponent"}]}`,
  `{"name":"Deny","cost":[{"counter":"mana","amount":2}],"is_response":true,"effects":[{"do":"cancel"}]}`,
  `{"name":"Lens","cost_changes":[{"who":"you","counter":"mana","plus":-1}]}`,
  `{"name":"Tax","cost_changes":[{"who":"opponent","counter":"mana","plus":1}]}`,
  `{"name":"Spy","triggers":[{"when":{"event":"play","who":"opponent"},"effect":{"do":"gain","counter":"mana"}}]}`,
]

// A duel of triggers and replacements, in which each player has 5 life and no mana, and 15 plays
// from a hand of 14. The parameter is the design's `trigger_order`.
pub fn chain_duel(trigger_order: Str? = none) -> Text {
  `{"name":"Chains","starting_hand":14,"phases":[{"name":"main","plays":15}],`
    + `"counters":[{"name":"life","start":5,"ends_at":0},{"name":"mana"}],"rules":`
    + json.object().put("trigger_order", trigger_order).finish()
    + `,"cards":[{"name":"Feast","effects":[`
    + List.filled(8, `{"do":"gain","counter":"mana"}`).join(",")
    + "]},"
    + chain_cards.join(",")
    + "]}"
}

const chain_cards: List<Str> = [
  `{"name":"Go","effects":[{"do":"gain","counter":"mana"}]}`,
  `{"name":"Echo","triggers":[{"when":{"event":"gain"},"effect":{"do":"gain","counter":"mana"}}]}`,
  `{"name":"Boost","replacements":[{"when":{"event":"gain"},"instead":{"do":"gain","counter":"mana","amount":2}}]}`,
  `{"name":"Plus","copies":12,"replacements":[{"when":{"event":"gain"},"instead":{"do":"gain","counter":"mana","of_event":{"plus":1}}}]}`,
  `{"name":"Heal","triggers":[{"when":{"event":"lose"},"effect":{"do":"gain","counter":"life"}}]}`,
  `{"name":"Tap","triggers":[{"when":{"event":"lose"},"effect":{"do":"gain","counter":"mana"}}]}`,
  `{"name":"Spark","effects":[{"do":"lose","counter":"life","who":"chosen_opponent"}]}`,
]

// A design that uses every field, every kind of effect and every event.
pub fn full_design(name: Str) -> Text {
  effects = `[{"do":"gain","counter":"life","amount":2,"who":"you"},`
    + `{"do":"lose","counter":"life","who":"chosen_opponent"},{"do":"draw","who":"chosen_player"},`
    + `{"do":"discard"},{"do":"destroy"},{"do":"cancel"}]`
  reaction = `{"do":"gain","counter":"life","of_event":{"times":2,"plus":1},"who":"that_player"}`
  patterns = [
    `{"event":"gain","who":"you","counter":"life","phase":"main"}`,
    `{"event":"lose","who":"opponent"}`,
    `{"event":"draw","who":"anyone"}`,
    `{"event":"discard"}`,
    `{"event":"destroy"}`,
    `{"event":"cancel"}`,
    `{"event":"play"}`,
    `{"event":"phase"}`,
  ]

  triggers = patterns.map(when => `{"when":` + when + `,"effect":` + reaction + "}")
  replacements =
    patterns.map(when => `{"when":` + when + `,"priority":1,"instead":` + reaction + "}")
  cards = List.filled_by(2, at => {
    `{"name":"`
      + "{name} {at}"
      + `","copies":2,"is_response":true,"cost":[{"counter":"life","amount":2}],`
      + `"discard_cost":1,"cost_changes":[{"who":"you","counter":"life","plus":1}],"effects":`
      + effects
      + `,"triggers":[`
      + triggers[4 * at..4 * at + 4].join(",")
      + `],"replacements":[`
      + replacements[3 * at..3 * at + 3].join(",")
      + "]}"
  })

  `{"name":"`
    + name
    + `","starting_hand":1,`
    + `"phases":[{"name":"main","plays":1,"effects":`
    + effects
    + `},{"name":"end"}],`
    + `"counters":[{"name":"life","start":10,"ends_at":0},`
    + `{"name":"gold","below_zero":"go_below_zero"}],`
    + `"rules":{"trigger_order":"active_player_first","below_zero":"stop_at_zero",`
    + `"empty_deck":"end_game","lost_target":"choose_again","cost_triggers":"trigger_effects"},`
    + `"cards":[`
    + cards.join(",")
    + "]}"
}

const all: List<Str> = [
  `{"name":"Blank"}`,
  `{"name":"Idol","triggers":[{"when":{"event":"cancel","who":"you"},"effect":{"do":"draw"}}]}`,
  `{"name":"Spark","effects":[{"do":"lose","counter":"life","amount":2,"who":"chosen_opponent"}]}`,
  `{"name":"Heal","effects":[{"do":"gain","counter":"life","who":"chosen_player"}]}`,
  `{"name":"Study","effects":[{"do":"draw","amount":2},{"do":"discard"}]}`,
  `{"name":"Rob","effects":[{"do":"discard","amount":2,"who":"chosen_opponent"}]}`,
  `{"name":"Smash","effects":[{"do":"destroy"}]}`,
  `{"name":"Doom","effects":[{"do":"lose","counter":"life","amount":10},{"do":"draw"}]}`,
  `{"name":"Deny","is_response":true,"effects":[{"do":"cancel"}]}`,
  `{"name":"Salve","is_response":true,"effects":[{"do":"gain","counter":"life","amount":3}]}`,
  `{"name":"Parry","is_response":true,"cost":[{"counter":"gold"}],"effects":[{"do":"cancel"}]}`,
  `{"name":"Spend","effects":[{"do":"gain","counter":"gold"},{"do":"lose","counter":"gold","amount":3}]}`,
  `{"name":"Leech","triggers":[{"when":{"event":"lose"},"effect":{"do":"gain","counter":"life","of_event":{}}}]}`,
  `{"name":"Toll","triggers":[{"when":{"event":"lose"},"effect":{"do":"gain","counter":"gold"}}]}`,
  `{"name":"Mine","triggers":[{"when":{"event":"phase","who":"you"},"effect":{"do":"gain","counter":"gold"}}]}`,
  `{"name":"Trap","triggers":[{"when":{"event":"play"},"effect":{"do":"gain","counter":"gold","who":"chosen_player"}}]}`,
  `{"name":"Ebb","triggers":[{"when":{"event":"gain","counter":"life"},"effect":{"do":"lose","counter":"life","who":"that_player"}}]}`,
  `{"name":"Flow","triggers":[{"when":{"event":"lose","counter":"life"},"effect":{"do":"gain","counter":"life","who":"that_player"}}]}`,
  `{"name":"Coin","effects":[{"do":"gain","counter":"gold"}]}`,
  `{"name":"Greed","triggers":[{"when":{"event":"gain"},"effect":{"do":"gain","counter":"gold"}}]}`,
  `{"name":"Boom","triggers":[{"when":{"event":"gain"},"effect":{"do":"gain","counter":"gold","of_event":{"times":100}}}]}`,
  `{"name":"Seesaw","effects":[{"do":"gain","counter":"gold"},{"do":"lose","counter":"gold"},{"do":"gain","counter":"gold"}]}`,
  `{"name":"Echo","triggers":[{"when":{"event":"cancel"},"effect":{"do":"cancel"}},{"when":{"event":"cancel"},"effect":{"do":"draw"}}]}`,
  `{"name":"Fizzle","effects":[{"do":"cancel"},{"do":"draw"}]}`,
  `{"name":"Double","replacements":[{"when":{"event":"lose"},"instead":{"do":"lose","counter":"life","who":"that_player","of_event":{"times":2}}}]}`,
  `{"name":"Armor","replacements":[{"when":{"event":"lose"},"instead":{"do":"lose","counter":"life","who":"that_player","of_event":{"plus":-1}}}]}`,
  `{"name":"Ward","replacements":[{"when":{"event":"lose"},"priority":1}]}`,
  `{"name":"Bless","replacements":[{"when":{"event":"lose"},"instead":{"do":"gain","counter":"life","who":"that_player"}}]}`,
  `{"name":"Curse","replacements":[{"when":{"event":"gain"},"instead":{"do":"lose","counter":"life","who":"that_player"}}]}`,
  `{"name":"Gamble","replacements":[{"when":{"event":"lose"}},{"when":{"event":"lose"},"instead":{"do":"gain","counter":"gold"}}]}`,
  `{"name":"Rage","replacements":[{"when":{"event":"lose"},"instead":{"do":"lose","counter":"life","who":"that_player","of_event":{"times":2}}},{"when":{"event":"lose"},"instead":{"do":"lose","counter":"life","who":"that_player","of_event":{"plus":2}}}]}`,
  `{"name":"Tithe","cost":[{"counter":"gold"},{"counter":"life","amount":3}]}`,
  `{"name":"Bleed","cost":[{"counter":"life","amount":5},{"counter":"gold","amount":0}]}`,
  `{"name":"Ritual","cost":[{"counter":"gold"},{"counter":"life"}],"discard_cost":2}`,
  `{"name":"Plague","cost_changes":[{"counter":"life","plus":2}]}`,
  `{"name":"Balm","cost_changes":[{"who":"you","counter":"life","plus":-3}]}`,
  `{"name":"Levy","cost_changes":[{"who":"opponent","counter":"gold","plus":1}]}`,
  `{"name":"Wake","triggers":[{"when":{"event":"destroy"},"effect":{"do":"gain","counter":"life"}}]}`,
  `{"name":"Rags","triggers":[{"when":{"event":"discard"},"effect":{"do":"gain","counter":"gold","of_event":{}}}]}`,
  `{"name":"Rooted","replacements":[{"when":{"event":"destroy","who":"you"}}]}`,
]
