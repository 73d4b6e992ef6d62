// Refusing a design that couldn't be played, so that the referee can trust every name in one.
part of design

// Where an effect is written, which decides what it can refer to.
type Setting = plain | trigger | replacement

// Fails with 400, and the path of the field at fault, unless the design can be played.
pub fn Design.check(self) {
  check_unique("phases", @phases.map(phase => phase.name))
  check_unique("counters", @counters.map(counter => counter.name))
  check_unique("cards", @cards.map(card => card.name))

  // Otherwise turns would go by for ever, with nobody to ask.
  demand(@phases.any(phase => phase.plays > 0), "phases", "one phase has to allow plays")

  deck_size = @deck().size
  demand(deck_size <= max_deck_size, "cards", "a deck has at most {max_deck_size} cards")
  demand(@starting_hand <= deck_size, "starting_hand", "the deck has too few cards")
  for at, counter in @counters {
    demand(counter.ends_at != counter.start, "counters[{at}].ends_at", "must differ from start")
    check_answer(:below_zero, counter.below_zero, "counters[{at}].below_zero")
  }

  for issue in Issue.all {
    check_answer(issue, @rules.remedy_for(issue), "rules.{issue.name}")
  }

  for at, phase in @phases { @check_effects(phase.effects, "phases[{at}]") }
  for at, card in @cards { @check_card(card, "cards[{at}]") }
}

fn Design.check_card(self, card: Card, path: Str) {
  for at, cost in card.cost {
    here = "{path}.cost[{at}]"
    @check_counter(cost.counter, here)
    is_first = card.cost[..at].all(earlier => earlier.counter != cost.counter)
    demand(is_first, "{here}.counter", "this counter is named twice")
  }

  for at, change in card.cost_changes {
    @check_counter(change.counter, "{path}.cost_changes[{at}]")
  }

  @check_effects(card.effects, path)
  for at, trigger in card.triggers {
    @check_pattern(trigger.when, "{path}.triggers[{at}].when")
    @check_effect(trigger.effect, :trigger, "{path}.triggers[{at}].effect")
  }

  for at, replacement in card.replacements {
    here = "{path}.replacements[{at}]"
    @check_pattern(replacement.when, "{here}.when")
    is_effect = replacement.when.event is not (:play | :phase)
    demand(is_effect, "{here}.when.event", "only an effect can be replaced")
    if replacement.instead is some(effect) { @check_effect(effect, :replacement, "{here}.instead") }
  }
}

fn Design.check_effects(self, effects: [Effect], path: Str) {
  for at, effect in effects { @check_effect(effect, :plain, "{path}.effects[{at}]") }
}

fn Design.check_effect(self, effect: Effect, setting: Setting, path: Str) {
  has_counter = effect.counter is not none
  demand(has_counter == effect.do.has_counter, "{path}.counter", "is for every gain and loss only")
  @check_counter(effect.counter, path)

  if not effect.do.acts_on_player {
    is_bare = effect.amount is none and effect.of_event is none and effect.who is none
    demand(is_bare, path, "acts on one chosen target, so it takes no amount and no player")
  }

  is_scaled = effect.of_event is not none
  demand(not is_scaled or effect.amount is none, path, "takes amount or of_event, but not both")
  if setting is :plain {
    demand(not is_scaled, "{path}.of_event", "there's no event here")
    demand(effect.who != Who.that_player, "{path}.who", "there's no event here")
  }

  // A replacement happens in the middle of another effect, when nobody can choose a target.
  if setting is :replacement {
    has_target =
      not effect.do.acts_on_player or effect.who is some(:chosen_player | :chosen_opponent)
    demand(not has_target, path, "a replacement can't have a chosen target")
  }
}

fn Design.check_pattern(self, pattern: Pattern, path: Str) {
  has_counter = pattern.event is :gain | :lose
  demand(pattern.counter is none or has_counter, "{path}.counter", "this event has no counter")
  @check_counter(pattern.counter, path)
  if pattern.phase is some(name) {
    demand(@phases.any(phase => phase.name == name), "{path}.phase", "there's no such phase")
  }
}

fn Design.check_counter(self, counter: Name?, path: Str) {
  name = counter else return
  demand(@counters.any(each => each.name == name), "{path}.counter", "there's no such counter")
}

fn check_answer(issue: Issue, answer: Remedy?, path: Str) {
  remedy = answer else return
  if not issue.remedies().has(remedy) { fail wrong_answer(issue, path) }
}

// Takes the failure to read a design. If a rule's value was at fault, it's told just that issue's
// answers, and any other failure is left as it is.
//
// Every rule is a `Remedy`, so the library refuses any other value before `Design.check` can see
// it, and lists the answers to all issues. We mend that afterward because the ways to prevent it
// cost more. A type for each issue's answers would change how designs are saved, and reading the
// rules as plain JSON would take a second copy of `Design`.
pub fn with_own_answers(take unread: error.Error) -> error.Error {
  if not lists_remedies(unread) { return unread }
  path = Text(error.field_of(unread))
  issue = issue_answered_at(path) else return unread
  wrong_answer(issue, path)
}

// The library's message names every case of the type that it wanted, and no other type in a design
// shares a `Remedy`'s first case. The path alone wouldn't tell, since a rule that's given twice
// fails at the same path. If the library rewords its message, scenes/designs.tests will fail.
fn lists_remedies(unread: error.Error) -> Bool {
  unread.public_message().contains(Remedy.all[0].name)
}

// A field that holds an answer is named for its issue, as in "rules.empty_deck" or
// "counters[0].below_zero".
fn issue_answered_at(path: Str) -> Issue? {
  (_, field) = path.cut_last('.')
  Issue.from_name(try field)
}

fn wrong_answer(issue: Issue, path: Str) -> error.Error {
  answers = issue.remedies()
  var reason: Sentence = "must be {answers[0]}"
  for at in 1..answers.size {
    reason = if at + 1 < answers.size {
      "{reason}, {answers[at]}"
    } else {
      "{reason} or {answers[at]}"
    }
  }

  error.with_field(error.bad_request(reason), path)
}

fn check_unique(path: Str, names: [Name]) {
  for at, name in names {
    demand(not names[..at].has(name), "{path}[{at}].name", "this name is used twice")
  }
}

fn demand(holds: Bool, path: Str, take reason: Sentence) {
  if not holds { fail error.with_field(error.bad_request(reason), path) }
}
