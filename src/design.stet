// A card game as its designer enters it. README.md describes each field for designers.
part design_check

import error { Sentence }
import json { Json }
import unicode
import ./issues { Issue, Remedy }

pub type Name = Text
  where 1 <= it.char_count() <= 60 and not unicode.trim(it).is_empty(), "needs 1 to 60 characters"

pub const max_deck_size = 120

pub type Amount = Int where 0 <= it <= 1_000_000
pub type CardCount = Int where 0 <= it <= max_deck_size

// A card's position in `Design.cards`.
pub type CardId = Size

pub data Design is Json {
  name: Name,
  phases: List<Phase> where 1 <= it.size <= 12,
  counters: List<Counter> where it.size <= 16 = [],
  cards: List<Card> where it.size <= max_deck_size = [],
  starting_hand: CardCount = 0,
  rules: Rules = Rules {},
}

// The design's answers to common issues. Where it has none, play pauses for a ruling.
pub data Rules {
  trigger_order: Remedy? = none,
  below_zero: Remedy? = none,
  empty_deck: Remedy? = none,
  lost_target: Remedy? = none,
  cost_triggers: Remedy? = none,
}

// A part of each turn. Its effects happen, and then the active player plays up to `plays` cards.
pub data Phase { name: Name, effects: Effects = [], plays: CardCount = 0 }

// A number that each player has, such as life. The game ends when anyone's reaches `ends_at`.
// Its own `below_zero` outranks the design's, and applies even to a loss that would end the game.
pub data Counter {
  name: Name,
  start: Amount = 0,
  ends_at: Amount? = none,
  below_zero: Remedy? = none,
}

pub data Card {
  name: Name,
  copies: CardCount = 1,
  is_response: Bool = false,
  effects: Effects = [],
  triggers: List<Trigger> where it.size <= 4 = [],
  replacements: List<Replacement> where it.size <= 4 = [],
  cost: List<Cost> = [],
  discard_cost: CardCount = 0,
  cost_changes: List<CostChange> where it.size <= 4 = [],
}

pub data Cost { counter: Name, amount: Amount = 1 }

// While its card is in play, it's added to the price of each card that those players play.
pub data CostChange {
  who: Whose = :anyone,
  counter: Name,
  plus: Int where -1_000_000 <= it <= 1_000_000,
}

pub data Trigger { when: Pattern, effect: Effect }

// With no `instead`, it prevents the event. Of several that apply, the highest priority goes first.
pub data Replacement { when: Pattern, instead: Effect? = none, priority: Amount = 0 }

// What can happen in a game. All but `play` and `phase` are made to happen by an effect.
pub type Happening = gain | lose | draw | discard | destroy | cancel | play | phase

pub table Verb | happening: Happening | has_counter: Bool | acts_on_player: Bool {
  gain         | :gain                | true              | true
  lose         | :lose                | true              | true
  draw         | :draw                | false             | true
  discard      | :discard             | false             | true
  destroy      | :destroy             | false             | false
  cancel       | :cancel              | false             | false
}

pub type Effects = List<Effect> where it.size <= 8

// With neither `amount` nor `of_event`, the amount is 1. With no `who`, the player is `you`.
pub data Effect {
  do: Verb,
  counter: Name? = none,
  amount: Amount? = none,
  of_event: Scale? = none,
  who: Who? = none,
}

// An amount that's worked out from that of the event which was triggered on or replaced.
pub data Scale {
  times: Int where 0 <= it <= 100 = 1,
  plus: Int where -1_000_000 <= it <= 1_000_000 = 0,
}

pub type Who = you | that_player | chosen_player | chosen_opponent

// Which events a trigger or a replacement is about. With no counter or phase, it's about any.
pub data Pattern {
  event: Happening,
  who: Whose = :anyone,
  counter: Name? = none,
  phase: Name? = none,
}

pub type Whose = you | opponent | anyone

pub fn Rules.remedy_for(self, issue: Issue) -> Remedy? {
  match issue {
    :trigger_order => @trigger_order
    :below_zero => @below_zero
    :empty_deck => @empty_deck
    :lost_target => @lost_target
    :cost_triggers => @cost_triggers
    :replacement_order | :repeat | :long_chain | :chain_limit | :huge_amount => none
  }
}

pub fn Counter.ends_game(self, value: Int) -> Bool {
  mark = @ends_at else return false
  if mark < @start { value <= mark } else { value >= mark }
}

pub fn Card.stays_in_play(self) -> Bool {
  not (@triggers.is_empty() and @replacements.is_empty() and @cost_changes.is_empty())
}

// Each player's deck before it's shuffled, from the top down.
pub fn Design.deck(self) -> List<CardId> {
  var deck = List<CardId>()
  for id, card in @cards { deck.grow_by(card.copies, id) }
  deck
}
