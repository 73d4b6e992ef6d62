// Generates designs for tests. They're small and dense, so that their cards often meet.
import random { Rng }
import ./design { Card, Counter, Design, Effect, Happening, Pattern, Phase, Replacement }
import ./design { Rules, Scale, Trigger, Verb, Who, Whose }
import ./game { Setup }
import ./issues { Issue, Remedy }
import ./playing
import ./referee { Referee }

pub fn pick<T: Copy>(edit rng: Rng, items: [T]) -> T {
  rng.choice(items) else panic("there's nothing to pick from")
}

pub fn start(edit rng: Rng) -> Referee {
  rules = any_design(edit rng)
  rules.check()
  decks = List.filled_by(rng.between(2, 3), _ => rng.sample(rules.deck(), rules.deck().size))
  referee.start(Setup { design: rules, players: copy playing.names[..decks.size] }, decks)
}

fn any_design(edit rng: Rng) -> Design {
  Design {
    name: "Random",
    phases: [
      Phase { name: "dawn", effects: [Effect { do: :draw }] },
      Phase { name: "day", plays: 3 },
    ],
    counters: [Counter { name: "life", start: 20, ends_at: 0 }, Counter { name: "gold" }],
    cards: List.filled_by(7, at => any_card(edit rng, "Card{at}")),
    starting_hand: 5,
    rules: Rules {
      trigger_order: any_rule(edit rng, :trigger_order),
      below_zero: any_rule(edit rng, :below_zero),
      empty_deck: any_rule(edit rng, :empty_deck),
      lost_target: any_rule(edit rng, :lost_target),
    },
  }
}

fn any_rule(edit rng: Rng, issue: Issue) -> Remedy? {
  if rng.chance(0.5) { pick(edit rng, issue.remedies()) } else { none }
}

// A card has at most one replacement, so the log tells replacements apart by their cards.
fn any_card(edit rng: Rng, name: Str) -> Card {
  var card = Card { name, copies: 2, is_response: rng.chance(0.2) }
  for _ in 0..rng.below(3) {
    card.effects.push(any_effect(edit rng, Verb.all, [:you, :chosen_player, :chosen_opponent]))
  }

  for _ in 0..pick(edit rng, [0, 0, 1, 2]) {
    when = any_pattern(edit rng, Happening.all)
    card.triggers.push(Trigger { when, effect: any_reaction(edit rng, Verb.all, Who.all) })
  }

  if rng.chance(0.1) {
    card.triggers.extend([undo(:gain, :lose), undo(:lose, :gain)])
  }

  if rng.chance(0.3) {
    instead = any_reaction(edit rng, [:gain, :lose, :draw, :discard], [:you, :that_player])
    card.replacements.push(Replacement {
      when: any_pattern(edit rng, Verb.all.map(verb => verb.happening)),
      instead: if rng.chance(0.8) { instead } else { none },
      priority: pick(edit rng, [0, 0, 0, 1]),
    })
  }

  card
}

// Exact repeats seldom come about by chance, so some cards get a pair of these.
fn undo(event: Happening, verb: Verb) -> Trigger {
  Trigger {
    when: Pattern { event, counter: "life" },
    effect: Effect { do: verb, counter: "life", who: :that_player, of_event: Scale {} },
  }
}

fn any_pattern(edit rng: Rng, events: [Happening]) -> Pattern {
  Pattern { event: pick(edit rng, events + [:gain, :lose]), who: pick(edit rng, Whose.all) }
}

fn any_effect(edit rng: Rng, verbs: [Verb], players: [Who]) -> Effect {
  verb = pick(edit rng, verbs + [:gain, :lose])
  var effect = Effect { do: verb }
  if verb.has_counter { effect.counter = pick(edit rng, ["life", "gold"]) }
  if verb.acts_on_player {
    effect.who = pick(edit rng, players)
    effect.amount = pick(edit rng, [0, 1, 1, 1, 2])
  }

  effect
}

fn any_reaction(edit rng: Rng, verbs: [Verb], players: [Who]) -> Effect {
  effect = any_effect(edit rng, verbs, players)
  if not effect.do.acts_on_player or rng.chance(0.7) { return effect }
  scale = Scale { times: pick(edit rng, [1, 2, 100]), plus: rng.between(-1, 1) }
  Effect { ..effect, amount: none, of_event: scale }
}
