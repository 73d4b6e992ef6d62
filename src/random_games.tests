// Generates designs for tests. They're small and dense, so that their cards often meet.
import random { Rng }
import ./choices { Choice }
import ./design {
  Card, CardId, Cost, CostChange, Counter, Design, Effect, Happening, Pattern, Phase,
}
import ./design { Replacement, Rules, Scale, Trigger, Verb, Who, Whose }
import ./game { Setup }
import ./issues { Issue, Remedy }
import ./playing
import ./referee { Referee }

pub fn pick<T: Copy>(edit rng: Rng, items: [T]) -> T {
  rng.choice(items) else panic("there's nothing to pick from")
}

pub const kinds_of_card = 7
pub const deck_size = 14

const counter_names: List<Text> = ["life", "gold", "fame"]
const phase_names: List<Text> = ["dawn", "day", "dusk"]

// A checked design and its players, and each player's deck from the top down.
pub fn deal(edit rng: Rng) -> (Setup, List<List<CardId>>) {
  design = any_design(edit rng)
  design.check()
  count = pick(edit rng, [2, 2, 2, 3, 3, 4, 5, 6])
  var decks = List.filled_by(count, _ => rng.sample(design.deck(), deck_size))

  // A stacked deck may have any number of each card. Some games don't say which decks are stacked.
  is_stacked = List.filled_by(count, _ => rng.chance(0.25))
  for seat in 0..count {
    if is_stacked[seat] {
      decks[seat] = List.filled_by(deck_size, _ => CardId(rng.below(kinds_of_card)))
    }
  }

  var setup = Setup { design, players: copy playing.names[..count] }
  if rng.chance(0.8) { setup.is_stacked = is_stacked }
  (setup, decks)
}

// The same for a game of loops that never repeat, in which each effect may be replaced up to 28
// times. Only the first player has those cards, so their replacements never conflict.
pub fn deal_loops(edit rng: Rng) -> (Setup, List<List<CardId>>) {
  (when, gain) = (Pattern { event: :gain }, Effect { do: :gain, counter: "gold" })
  replacements = List.filled_by(pick(edit rng, [2, 3, 4]), priority => Replacement {
    when,
    instead: gain,
    priority,
  })

  design = Design {
    name: "Loops",
    phases: [Phase { name: "day", plays: 3 }],
    counters: [Counter { name: "gold" }],
    cards: [
      Card { name: "Swap", copies: 7, replacements },
      Card { name: "Loop", triggers: [Trigger { when, effect: gain }] },
      Card { name: "Coin", copies: 6, effects: [gain, gain] },
      Card { name: "Blank", copies: 0 },
    ],
    starting_hand: deck_size,
  }

  design.check()
  setup = Setup { design, players: copy playing.names[..2] }
  (setup, [design.deck(), List.filled(deck_size, CardId(3))])
}

pub fn start(edit rng: Rng) -> Referee {
  (setup, decks) = deal(edit rng)
  referee.start(setup, decks)
}

// Most ways to end a game or a long chain are passed over, or few of either would get far.
pub fn any_answer(edit rng: Rng, options: [Choice]) -> Choice {
  if options.has(:remedy(:go_on)) and rng.chance(0.85) { return :remedy(:go_on) }
  choice = pick(edit rng, options)
  if choice == :remedy(:end_game) and rng.chance(0.9) { options[0] } else { choice }
}

fn any_design(edit rng: Rng) -> Design {
  // Responses use up most of a game's answers, so only games without them have very long chains.
  response_rate = pick(edit rng, [0.0, 0.3])
  var design = Design {
    name: "Random",
    phases: [
      Phase { name: "dawn", effects: [Effect { do: :draw }] },
      Phase { name: "day", plays: 3 },
      Phase { name: "dusk", effects: any_effects(edit rng), plays: pick(edit rng, [0, 1]) },
    ],
    counters: [
      Counter { name: "life", start: pick(edit rng, [3, 20, 20]), ends_at: pick(edit rng, [0, 1]) },
      Counter { name: "gold" },
      Counter { name: "fame", start: 1, ends_at: pick(edit rng, [4, 30]) },
    ],
    cards: List.filled_by(kinds_of_card, at => any_card(edit rng, "Card{at}", response_rate)),
    starting_hand: 5,
    rules: Rules {
      trigger_order: any_rule(edit rng, :trigger_order),
      below_zero: any_rule(edit rng, :below_zero),
      empty_deck: any_rule(edit rng, :empty_deck),
      lost_target: any_rule(edit rng, :lost_target),
    },
  }

  for edit counter in design.counters { counter.below_zero = any_rule(edit rng, :below_zero) }

  // Costs keep cards in the hand, so half of the games have none.
  if rng.chance(0.5) {
    design.counters[1].start = pick(edit rng, [0, 3, 8])
    design.rules.cost_triggers = any_rule(edit rng, :cost_triggers)
    for edit card in design.cards { add_costs(edit rng, edit card) }
  }

  design
}

fn add_costs(edit rng: Rng, edit card: Card) {
  for counter in rng.sample(counter_names, pick(edit rng, [0, 0, 1, 1, 2, 3])) {
    card.cost.push(Cost { counter, amount: pick(edit rng, [0, 1, 1, 2, 3]) })
  }

  card.discard_cost = pick(edit rng, [0, 0, 0, 0, 1, 2])
  card.cost_changes = List.filled_by(pick(edit rng, [0, 0, 0, 0, 0, 1, 2, 4]), _ => CostChange {
    who: pick(edit rng, Whose.all),
    counter: pick(edit rng, counter_names),
    plus: pick(edit rng, [-2, -1, -1, 0, 1]),
  })
}

fn any_rule(edit rng: Rng, issue: Issue) -> Remedy? {
  if rng.chance(0.5) { pick(edit rng, issue.remedies()) } else { none }
}

fn any_card(edit rng: Rng, name: Str, response_rate: F64) -> Card {
  is_response = rng.chance(response_rate)
  var card = Card { name, copies: 2, is_response, effects: any_effects(edit rng) }
  for _ in 0..pick(edit rng, [0, 0, 0, 0, 1, 1, 2, 4]) {
    when = any_pattern(edit rng, Happening.all)
    card.triggers.push(Trigger { when, effect: any_reaction(edit rng, Verb.all, Who.all) })
  }

  if card.triggers.size <= 2 and rng.chance(0.1) {
    card.triggers.extend([undo(:gain, :lose), undo(:lose, :gain)])
  }

  if card.triggers.size < 4 and rng.chance(0.05) { card.triggers.push(runaway(edit rng)) }

  for _ in 0..pick(edit rng, [0, 0, 0, 0, 0, 0, 1, 1, 2, 4]) {
    instead = any_reaction(edit rng, [:gain, :lose, :draw, :discard], [:you, :that_player])
    card.replacements.push(Replacement {
      when: any_pattern(edit rng, Verb.all.map(verb => verb.happening)),
      instead: if rng.chance(0.8) { instead } else { none },
      priority: pick(edit rng, [0, 0, 0, 0, 1, 2]),
    })
  }

  card
}

// Exact repeats seldom come about by chance, so some cards get a pair of these.
fn undo(event: Happening, verb: Verb) -> Trigger {
  Trigger {
    when: Pattern { event, counter: "life" },
    effect: Effect { do: verb, counter: "life", who: :that_player, of_event: Scale {} },
  }
}

// Nor do loops that never repeat. This one runs to the chain's limit, or to a huge amount.
fn runaway(edit rng: Rng) -> Trigger {
  Trigger {
    when: Pattern { event: :gain },
    effect: Effect {
      do: :gain,
      counter: "gold",
      of_event: Scale { times: pick(edit rng, [1, 9]) },
    },
  }
}

fn any_pattern(edit rng: Rng, events: [Happening]) -> Pattern {
  event = pick(edit rng, events + [:gain, :lose])
  var pattern = Pattern { event, who: pick(edit rng, Whose.all) }
  if event is :gain | :lose and rng.chance(0.3) { pattern.counter = pick(edit rng, counter_names) }
  if rng.chance(0.2) { pattern.phase = pick(edit rng, phase_names) }
  pattern
}

// A card's or a phase's own effects.
fn any_effects(edit rng: Rng) -> List<Effect> {
  List.filled_by(rng.below(3), _ => {
    any_effect(edit rng, Verb.all, [:you, :chosen_player, :chosen_opponent])
  })
}

fn any_effect(edit rng: Rng, verbs: [Verb], players: [Who]) -> Effect {
  verb = pick(edit rng, verbs + [:gain, :lose])
  var effect = Effect { do: verb }
  if verb.has_counter { effect.counter = pick(edit rng, counter_names) }
  if verb.acts_on_player {
    effect.who = pick(edit rng, players)
    effect.amount = pick(edit rng, [0, 1, 1, 1, 2])
  }

  effect
}

fn any_reaction(edit rng: Rng, verbs: [Verb], players: [Who]) -> Effect {
  effect = any_effect(edit rng, verbs, players)
  if not effect.do.acts_on_player or rng.chance(0.7) { return effect }
  scale = Scale { times: pick(edit rng, [1, 2, 100]), plus: rng.between(-1, 1) }
  Effect { ..effect, amount: none, of_event: scale }
}
