// An effect that has begun to resolve, and the replacements that change what it does.
import server/store
import ./action { Action, InPlay }
import ./design { CardId, Design, Replacement }
import ./events { Event }

// One replacement on one card in play. Each copy of a card has its own.
pub data Replacer { held: InPlay, index: Size }

// The effect at position `at` of the chain would do `action`, which is the result of all the
// replacements in `applied`.
pub type Resolution {
  pub readonly at: Size,
  pub readonly action: Action,
  pub readonly applied: Set<Replacer>,
}
  claim every method {
    every replacer in old @applied { @applied.has(replacer) }
  }

pub Resolution is store.Row

pub fn Resolution.new(at: Size, take action: Action) -> Resolution {
  Resolution { at, action, applied: Set() }
}

pub fn Replacer.rule(self, rules: Design) -> read Replacement {
  rules.cards[@held.card].replacements[@index]
}

// Returns the replacements that could apply next, which are those with the highest priority. More
// than one is a conflict. One player's copies of a card count as one, since any may go first.
pub fn Resolution.candidates(
  self,
  rules: Design,
  in_play: [InPlay],
  event: Event,
) -> List<Replacer> {
  claim every replacer in result { not @applied.has(replacer) }

  var found = List<Replacer>(), kinds = Set<(CardId, Size, Size)>(), priority = 0
  for held in in_play {
    for index, rule in rules.cards[held.card].replacements {
      if rule.priority < priority or not events.matches(rule.when, held.owner, event) { continue }
      replacer = Replacer { held, index }
      kind = (held.card, held.owner, Size(index))
      if @applied.has(replacer) or kinds.has(kind) { continue }
      if rule.priority > priority { found.clear() }
      priority = rule.priority
      kinds.add(kind)
      found.push(replacer)
    }
  }

  found
}

// The only way to change what a resolving effect does.
pub fn Resolution.replace(edit self, replacer: Replacer, take instead: Action) {
  proved require not @applied.has(replacer)
  claim @applied.has(replacer) and @action == instead

  @applied.add(replacer)
  @action = instead
}
