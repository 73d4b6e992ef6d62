// An effect that has begun to resolve, and the replacements that change what it does.
import server/store
import ./action { Action, InPlay }
import ./design { CardId, Design, Replacement }
import ./events { Event }

// One replacement on one card in play. Each copy of a card has its own.
pub data Replacer { held: InPlay, index: Size }

// The effect at position `at` of the chain would do `action`, which is the result of all the
// replacements in `applied`.
pub type Resolution {
  pub readonly at: Size,
  pub readonly action: Action,
  pub readonly applied: Set<Replacer>,
}
  claim every method {
    every replacer in old @applied { @applied.has(replacer) }
  }

pub Resolution is store.Row

pub fn Resolution.new(at: Size, take action: Action) -> Resolution {
  Resolution { at, action, applied: Set() }
}

pub fn Replacer.rule(self, design: Design) -> read Replacement {
  design.cards[@held.card].replacements[@index]
}

pub spec fn Replacer.priority(self, design: Design) -> Int {
  design.cards.get(@held.card)?.replacements.get(@index)?.priority else 0
}

// The same replacement on two of one player's copies of a card, so that either may go first.
pub spec fn Replacer.is_like(self, other: Replacer) -> Bool {
  @held.owner == other.held.owner and @held.card == other.held.card and @index == other.index
}

// It's on a card in play, is about this event, and hasn't been applied to this effect yet.
pub spec fn Resolution.is_open_to(
  self,
  replacer: Replacer,
  design: Design,
  in_play: [InPlay],
  event: Event,
) -> Bool {
  in_play.has(replacer.held)
    and not @applied.has(replacer)
    and design.cards.get(replacer.held.card) is some(card)
    and card.replacements.get(replacer.index) is some(rule)
    and events.is_about(rule.when, replacer.held.owner, event)
}

// Returns the replacements that could apply next, which are those with the highest priority. More
// than one is a conflict. One player's copies of a card count as one, since any may go first.
pub fn Resolution.candidates(
  self,
  design: Design,
  in_play: [InPlay],
  event: Event,
) -> List<Replacer> {
  claim every replacer in result { @is_open_to(replacer, design, in_play, event) }

  // None is left out, unless it's outranked or one like it is there.
  claim every other: Replacer {
    if @is_open_to(other, design, in_play, event) {
      not result.is_empty()
        and (every listed in result { listed.priority(design) >= other.priority(design) })
        and any listed in result {
          listed.is_like(other) or listed.priority(design) > other.priority(design)
        }
    }
  }

  // So the designer isn't asked about a conflict that makes no difference.
  claim every at, listed in result {
    every earlier in result[..at] { not earlier.is_like(listed) }
  }

  var found = List<Replacer>(), kinds = Set<(CardId, Size, Size)>(), priority = 0
  for at, held in in_play {
    invariant are_highest(found, kinds, priority, design)
    invariant every other: Replacer {
      if in_play[..at].has(other.held) and @is_open_to(other, design, in_play, event) {
        other.priority(design) < priority or kinds.has(other.kind())
      }
    }

    for index, rule in design.cards[held.card].replacements {
      invariant are_highest(found, kinds, priority, design)
      invariant every listed in found { @is_open_to(listed, design, in_play, event) }
      invariant every other: Replacer {
        if (in_play[..at].has(other.held) or (other.held == held and other.index < index))
            and @is_open_to(other, design, in_play, event) {
          other.priority(design) < priority or kinds.has(other.kind())
        }
      }

      if rule.priority < priority or not events.matches(rule.when, held.owner, event) { continue }
      replacer = Replacer { held, index }
      kind = (held.card, held.owner, Size(index))
      if @applied.has(replacer) or kinds.has(kind) { continue }
      if rule.priority > priority { found.clear() }
      priority = rule.priority
      kinds.add(kind)
      found.push(replacer)
    }
  }

  found
}

spec fn Replacer.kind(self) -> (CardId, Size, Size) { (@held.card, @held.owner, @index) }

// `found` has one replacement of each of the `kinds` that have the highest priority so far.
spec fn are_highest(
  found: [Replacer],
  kinds: Set<(CardId, Size, Size)>,
  priority: Int,
  design: Design,
) -> Bool {
  (priority == 0 or not found.is_empty())
    and (every listed in found {
      listed.priority(design) == priority and kinds.has(listed.kind())
    })
    and (every i in 0..found.size {
      every j in 0..i { not found[j].is_like(found[i]) }
    })
    and every other: Replacer {
      if kinds.has(other.kind()) {
        other.priority(design) < priority or any listed in found { listed.is_like(other) }
      }
    }
}

// The only way to change what a resolving effect does.
pub fn Resolution.replace(edit self, replacer: Replacer, take instead: Action) {
  proved require not @applied.has(replacer)
  claim @applied.has(replacer) and @action == instead

  @applied.add(replacer)
  @action = instead
}
