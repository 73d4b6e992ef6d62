// The designs that tests play, made from the cards in cards.tests.
import json { Json }
import ./cards

// A design as its designer sends it. Its rules are plain words, so that a test can mistype one.
pub data Draft {
  name: Text = "Test",
  cards: Text = "",  // Their names, once for each copy.
  starting_hand: Int = 0,
  phases: Text = one_phase(9),  // As JSON.
  counters: List<Counter> = [life(10), Counter { name: "gold" }],
  rules: Map<Text, Text> = Map(),
}

pub data Counter is Json {
  name: Text,
  start: Int? = none,
  ends_at: Int? = none,
  below_zero: Text? = none,
}

fn life(start: Int) -> Counter { Counter { name: "life", start, ends_at: 0 } }

fn one_phase(plays: Int) -> Text { `[{"name":"main","plays":` + "{plays}" + "}]" }

pub fn Draft.json(self) -> Text {
  sent = json.object()
    .put("name", @name)
    .put("starting_hand", @starting_hand)
    .raw("phases", @phases)
    .put("counters", @counters)
    .raw("cards", cards.listed(@cards))
  if @rules.is_empty() { sent.finish() } else { sent.put("rules", @rules).finish() }
}

// Gives the design an answer to this issue.
pub fn Draft.with_rule(take self, issue: Str, answer: Str) -> Draft {
  @rules[issue] = answer
  self
}

// Gives a counter its own answer to below_zero.
pub fn Draft.with_own_rule(take self, counter: Str, answer: Str) -> Draft {
  @counter(counter).below_zero = answer
  self
}

pub fn Draft.with_start(take self, counter: Str, start: Int) -> Draft {
  @counter(counter).start = start
  self
}

fn Draft.counter(self, name: Str) -> edit Counter {
  @counters.first_where(it => it.name == name) else panic("no counter is named {name}")
}

// The smallest design that can be played, as JSON.
pub const duel = `{"name":"Duel","phases":[{"name":"main","plays":1}]}`

// A short game, in which a loss soon goes below zero.
pub fn skirmish() -> Draft {
  Draft {
    cards: "Blast Spark Steal Fury",
    starting_hand: 2,
    phases: one_phase(2),
    counters: [life(3), Counter { name: "gold", start: 1 }],
  }
}

// A duel whose cards have costs.
pub fn mana_duel() -> Draft {
  Draft {
    cards: "Bolt Fireball Veto Pact Lens Tax Shield Siphon Spy Scar",
    starting_hand: 4,
    phases: one_phase(3),
    counters: [life(5), Counter { name: "mana", start: 4 }],
  }
}

// A duel whose only response is Veto, unless `more_cards` has another. It costs 2 mana, and each
// player starts with 1.
pub fn response_duel(more_cards: Str = "") -> Draft {
  Draft {
    cards: "Bolt Jab Veto Prism Tax Spy {more_cards}",
    starting_hand: 3,
    phases: one_phase(3),
    counters: [life(5), Counter { name: "mana", start: 1 }],
  }
}

// A duel of triggers and replacements, in which a player can play their whole hand in one turn.
pub fn chain_duel() -> Draft {
  Draft {
    cards: "Blank ".repeat(14)
      + "Go Feast Jab Ruin Cram Oath Echo Mend Tap Swarm Boost Plus Frenzy Trade",
    starting_hand: 14,
    phases: one_phase(15),
    counters: [life(5), Counter { name: "mana" }],
  }
}

// A design that uses every field, every kind of effect and every event.
pub fn full_design(name: Str) -> Text {
  effects = `[{"do":"gain","counter":"life","amount":2,"who":"you"},`
    + `{"do":"lose","counter":"life","who":"chosen_opponent"},{"do":"draw","who":"chosen_player"},`
    + `{"do":"discard"},{"do":"destroy"},{"do":"cancel"}]`
  reaction = `{"do":"gain","counter":"life","of_event":{"times":2,"plus":1},"who":"that_player"}`
  patterns = [
    `{"event":"gain","who":"you","counter":"life","phase":"main"}`,
    `{"event":"lose","who":"opponent"}`,
    `{"event":"draw","who":"anyone"}`,
    `{"event":"discard"}`,
    `{"event":"destroy"}`,
    `{"event":"cancel"}`,
    `{"event":"play"}`,
    `{"event":"phase"}`,
  ]

  triggers = patterns.map(when => `{"when":` + when + `,"effect":` + reaction + "}")
  replacements =
    patterns.map(when => `{"when":` + when + `,"priority":1,"instead":` + reaction + "}")
  cards = List.filled_by(2, at => {
    `{"name":"`
      + "{name} {at}"
      + `","copies":2,"is_response":true,"cost":[{"counter":"life","amount":2}],`
      + `"discard_cost":1,"cost_changes":[{"who":"you","counter":"life","plus":1}],"effects":`
      + effects
      + `,"triggers":[`
      + triggers[4 * at..4 * at + 4].join(",")
      + `],"replacements":[`
      + replacements[3 * at..3 * at + 3].join(",")
      + "]}"
  })

  `{"name":"`
    + name
    + `","starting_hand":1,`
    + `"phases":[{"name":"main","plays":1,"effects":`
    + effects
    + `},{"name":"end"}],`
    + `"counters":[{"name":"life","start":10,"ends_at":0},`
    + `{"name":"gold","below_zero":"go_below_zero"}],`
    + `"rules":{"trigger_order":"active_player_first","below_zero":"stop_at_zero",`
    + `"empty_deck":"end_game","lost_target":"choose_again","cost_triggers":"trigger_effects"},`
    + `"cards":[`
    + cards.join(",")
    + "]}"
}
