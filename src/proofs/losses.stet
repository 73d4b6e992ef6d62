// The terms in which `continue_resolving` claims what becomes of a loss below zero.
part of engine

// A player who `had` this much of the counter at position `at` would be `left` with less than zero.
spec data Shortfall { seat: Seat, at: Int, counter: Counter, had: Int, left: Int }

// Returns none unless the effect that's resolving is such a loss, and past all its replacements.
spec fn shortfall(setup: Setup, board: Board, event: Event) -> Shortfall? {
  open = try board.resolving
  Action { verb, counter: name, amount, target } = open.action
  :player(seat) = target else return none
  at = try setup.design.counters.find_where(it => name == it.name)
  had = try board.players.get(seat)?.counters.get(at)
  is_due = every replacer: Replacer {
    not open.is_open_to(replacer, setup.design, board.in_play, event)
  }

  if not (is_due and verb is :lose and 0 < amount <= max_amount and amount > had) { return none }
  counter = setup.design.counters[at]
  if not (is_checked(counter.below_zero) and is_checked(setup.design.rules.below_zero)) {
    return none
  }

  Shortfall { seat, at, counter, had, left: had - amount }
}

// `Design.check` refuses a design that has any other answer.
spec fn is_checked(answer: Remedy?) -> Bool {
  answer is none | some(:stop_at_zero | :go_below_zero | :cancel_effect)
}

// No mark is below zero, so this loss passes any that the counter counts down to.
spec fn Shortfall.is_killing_blow(self) -> Bool {
  @counter.ends_at is some(mark) and mark < @counter.start
}

spec fn Shortfall.value_on(self, board: Board) -> Int? {
  board.players.get(@seat)?.counters.get(@at)
}
