// Things that happen in a game, and which cards they concern.
import ./action { Action, InPlay, Pending, Seat }
import ./design { Design, Effect, Happening, Name, Pattern, Trigger, Whose }

// `player` is whom it happens to, which for a destroyed card or a canceled effect is its owner.
pub data Event {
  happening: Happening,
  player: Seat,
  phase: Name,
  counter: Name? = none,
  amount: Size = 1,
}

// An event with an amount of 0 is nothing happening, so no pattern is about that.
pub spec fn is_about(pattern: Pattern, owner: Seat, event: Event) -> Bool {
  if event.amount == 0 or event.happening != pattern.event { return false }
  if pattern.counter is some(name) and event.counter != name { return false }
  if pattern.phase is some(name) and event.phase != name { return false }
  if event.player == owner { pattern.who is not :opponent } else { pattern.who is not :you }
}

// Returns whether `who`, on one of `owner`'s cards, means this player.
pub fn fits(who: Whose, owner: Seat, player: Seat) -> Bool {
  match who {
    :you => player == owner
    :opponent => player != owner
    :anyone => true
  }
}

// Returns whether a pattern on one of `owner`'s cards is about this event.
pub fn matches(pattern: Pattern, owner: Seat, event: Event) -> Bool {
  claim result == is_about(pattern, owner, event)

  pattern.event == event.happening
    and fits(pattern.who, owner, event.player)
    and event.amount > 0
    and (pattern.counter is none or pattern.counter == event.counter)
    and (pattern.phase is none or pattern.phase == event.phase)
}

// The action does what the effect says, as README.md describes its fields.
pub spec fn is_reaction(done: Action, effect: Effect, owner: Seat, event: Event) -> Bool {
  amount = match effect.of_event {
    some(scale) => max(0, scale.times * event.amount + scale.plus)
    none => effect.amount else 1
  }

  is_aimed = match effect.who {
    none | some(:you) => done.target == :player(owner)
    some(:that_player) => done.target == :player(event.player)
    some(:chosen_player) => done.target is :unchosen(:players)
    some(:chosen_opponent) => done.target is :unchosen(:opponents)
  }

  done.verb == effect.do
    and done.counter == effect.counter
    and done.amount == amount
    and match effect.do {
      :destroy => done.target is :unchosen(:cards)
      :cancel => done.target is :unchosen(:effects)
      _ => is_aimed
    }
}

// Returns what the effect of a trigger or a replacement does about this event.
pub fn react(effect: Effect, owner: Seat, event: Event) -> Action {
  claim is_reaction(result, effect, owner, event)

  var done = action.from_effect(effect, owner, event.player)
  if effect.of_event is some(scale) {
    done.amount = max(event.amount * scale.times + scale.plus, 0)
  }

  done
}

// A trigger on a card in play.
pub spec data Armed { held: InPlay, trigger: Trigger }

// Each trigger on each card in play that's about this event.
pub spec fn fired(design: Design, in_play: [InPlay], event: Event) -> [Armed] {
  in_play.flat_map(held => fired_on(held, design.cards.get(held.card)?.triggers else [], event))
}

pub spec fn fired_on(held: InPlay, triggers: [Trigger], event: Event) -> [Armed] {
  triggers
    .filter(trigger => is_about(trigger.when, held.owner, event))
    .map(trigger => Armed { held, trigger })
}

// Each trigger has made its own effect, for its card's owner, and there are no others.
pub spec fn are_made_by(effects: [Pending], triggers: [Armed], event: Event) -> Bool {
  effects.size == triggers.size and every at, effect in effects {
    effect.controller == triggers[at].held.owner
      and is_reaction(effect.action, triggers[at].trigger.effect, effect.controller, event)
  }
}

// One effect for each trigger on each card in play that's about this event.
pub fn triggered(design: Design, in_play: [InPlay], event: Event) -> List<Pending> {
  claim are_made_by(result, fired(design, in_play, event), event)

  var found = List<Pending>()
  for at, held in in_play {
    invariant are_made_by(found, fired(design, in_play[..at], event), event)

    card = design.cards[held.card]
    for index, trigger in card.triggers {
      invariant are_made_by(
        found,
        fired(design, in_play[..at], event) + fired_on(held, card.triggers[..index], event),
        event,
      )

      if not matches(trigger.when, held.owner, event) { continue }
      done = react(trigger.effect, held.owner, event)
      found.push(Pending { source: card.name, controller: held.owner, action: done })
    }
  }

  found
}
