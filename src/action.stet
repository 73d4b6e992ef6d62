// An effect as it's met in play, once "you" and "that much" have become a player and a number.
import ./design { CardId, Effect, Name, Verb }

// A player's position in the turn order.
pub type Seat = Size

// `number` tells it from other copies of the same card.
pub data InPlay { number: Int, card: CardId, owner: Seat }

// An effect is named by its position in the chain.
pub type Target = unchosen(Scope) | player(Seat) | card(InPlay) | effect(Size)
pub type Scope = players | opponents | cards | effects

pub data Action { verb: Verb, counter: Name?, amount: Size, target: Target }

// `source` is the name of the card or the phase that it came from.
pub data Pending { source: Name, controller: Seat, action: Action }

// Returns what `effect` does for `controller`. Only a trigger or a replacement has a `that_player`.
pub fn from_effect(effect: Effect, controller: Seat, that_player: Seat? = none) -> Action {
  target: Target = match (effect.do, effect.who else :you) {
    (:destroy, _) => :unchosen(:cards)
    (:cancel, _) => :unchosen(:effects)
    (_, :you) => :player(controller)
    (_, :that_player) => :player(that_player else panic("a checked design has an event here"))
    (_, :chosen_player) => :unchosen(:players)
    (_, :chosen_opponent) => :unchosen(:opponents)
  }

  Action { verb: effect.do, counter: effect.counter, amount: effect.amount else 1, target }
}
