// Things that happen in a game, and which cards they concern.
import ./action { Action, InPlay, Pending, Seat }
import ./design { Design, Effect, Happening, Name, Pattern }

// `player` is whom it happens to, which for a destroyed card or a canceled effect is its owner.
pub data Event {
  happening: Happening,
  player: Seat,
  phase: Name,
  counter: Name? = none,
  amount: Size = 1,
}

// An event with an amount of 0 is nothing happening, so no pattern is about that.
pub spec fn is_about(pattern: Pattern, owner: Seat, event: Event) -> Bool {
  if event.amount == 0 or event.happening != pattern.event { return false }
  if pattern.counter is some(name) and event.counter != name { return false }
  if pattern.phase is some(name) and event.phase != name { return false }
  if event.player == owner { pattern.who is not :opponent } else { pattern.who is not :you }
}

// Returns whether a pattern on one of `owner`'s cards is about this event.
pub fn matches(pattern: Pattern, owner: Seat, event: Event) -> Bool {
  claim result == is_about(pattern, owner, event)

  is_whose = match pattern.who {
    :you => event.player == owner
    :opponent => event.player != owner
    :anyone => true
  }

  pattern.event == event.happening
    and is_whose
    and event.amount > 0
    and (pattern.counter is none or pattern.counter == event.counter)
    and (pattern.phase is none or pattern.phase == event.phase)
}

// Returns what the effect of a trigger or a replacement does about this event.
pub fn react(effect: Effect, owner: Seat, event: Event) -> Action {
  var done = action.from_effect(effect, owner, event.player)
  if effect.of_event is some(scale) {
    done.amount = max(event.amount * scale.times + scale.plus, 0)
  }

  done
}

// One effect for each trigger on each card in play that's about this event.
pub fn triggered(rules: Design, in_play: [InPlay], event: Event) -> List<Pending> {
  var found = List<Pending>()
  for held in in_play {
    card = rules.cards[held.card]
    for trigger in card.triggers {
      if not matches(trigger.when, held.owner, event) { continue }
      done = react(trigger.effect, held.owner, event)
      found.push(Pending { source: card.name, controller: held.owner, action: done })
    }
  }

  found
}
