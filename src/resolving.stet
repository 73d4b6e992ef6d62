// Putting effects on the chain, finding their targets, and carrying them out.
part of engine

// Adds a card's or a phase's own effects, which resolve in the order that they're written.
fn Engine.add_effects(edit self, source: Name, controller: Seat, effects: [Effect]) {
  spec first = (old @board).chain.links.size
  claim @board.chain.links.size == first + effects.size
  claim every at, effect in effects {
    @board.chain.links[first + at].effect
      == Pending { source, controller, action: action.from_effect(effect, controller) }
  }

  claim every at in first..@board.chain.links.size {
    every other in 0..at {
      if other >= first {
        @board.chain.is_above(other, at)
      } else if @board.chain.rank(other) is not none {
        @board.chain.is_above(at, other)
      }
    }
  }

  added = effects.map(effect => {
    @add(:added, Pending { source, controller, action: action.from_effect(effect, controller) })
  })

  for done, at in added {
    invariant added.size == effects.size and @board.chain.links.size == first + added.size
    invariant every i in 0..added.size { added[i] == first + i }
    invariant every i in first..first + done {
      @board.chain.rank(i)?.batch == @board.chain.links.size
    }

    invariant every i in 0..first {
      if @board.chain.rank(i) is some(rank) { rank.batch <= first }
    }

    invariant every i in first..first + done {
      every j in first..i { @board.chain.is_above(j, i) }
    }

    @board.chain.put_next(at)
  }
}

fn Engine.add(edit self, kind: EntryKind, take effect: Pending) -> Size {
  at = @board.chain.add(effect)
  @record_effect(kind, at, wording.effect(@setup, @board, at))
  at
}

// The controller is only asked if there's a choice to make.
fn Engine.find_target(edit self, at: Size) {
  claim before Engine.aim(engine, _, target) { choices.targets(engine.board, at) == [target] }

  match choices.targets(@board, at) {
    [] => @cancel(at, "it has no target")
    [only] => @aim(at, only)
    _ => @ask(:player(@board.chain.links[at].effect.controller, :target(at)))
  }
}

fn Engine.aim(edit self, at: Size, target: Target) {
  @board.chain.aim(at, target)
  @record_effect(:aimed, at, wording.effect(@setup, @board, at))
}

// Amounts that feed on each other can grow without bound. This keeps every sum within an Int.
const max_amount = 1_000_000_000

fn Engine.begin_resolving(edit self, at: Size) {
  spec state = watch.fingerprint(old @board, old @sizes)
  claim @board.watch.seen.has(state)
  claim if (old @board).watch.seen.has(state) {
    @board.stage is :asking(:designer(:repeat))
  } else {
    @board.stage == old @board.stage
  }

  is_repeat = @board.watch.sees_again(watch.fingerprint(@board, @sizes))
  @board.resolving = Resolution(at, @board.chain.links[at].effect.action)
  if is_repeat { @pause(:repeat) }
}

fn Engine.continue_resolving(edit self) {
  spec open = (old @board).resolution()
  spec event = (old @setup).event_of(old @board, open.action)
  spec design = (old @setup).design
  spec in_play = (old @board).in_play

  // The referee only picks a replacement that applies, and has no rival.
  claim before Engine.replace(_, chosen) {
    open.is_open_to(chosen, design, in_play, event) and every other: Replacer {
      if open.is_open_to(other, design, in_play, event) {
        other.is_like(chosen) or other.priority(design) < chosen.priority(design)
      }
    }
  }

  // If it doesn't pick one, the designer is asked.
  claim every other: Replacer {
    if (old @board).has_target(open.action.target)
        and open.is_open_to(other, design, in_play, event) {
      Engine.replace called or @board.stage is :asking(:designer(_))
    }
  }

  // An effect doesn't happen while a replacement could still apply to it.
  claim before Engine.perform(_, _) {
    if (old @board).has_target(open.action.target) {
      every other: Replacer { not open.is_open_to(other, design, in_play, event) }
    }
  }

  // Unless its counter's own rule cancels it, a killing blow lands and ends the game at once.
  spec short = shortfall(old @setup, old @board, event)
  claim if short is some(loss)
      and loss.is_killing_blow()
      and loss.counter.below_zero is not some(:cancel_effect) {
    @board.stage is :over(_) and @board.chain.fate(open.at) == Fate.resolved
  }

  // Any loss below zero gets its counter's answer, or else the design's, or else waits.
  claim if short is some(loss) {
    (fate, value) = (@board.chain.fate(open.at), loss.value_on(@board))
    match loss.counter.below_zero else design.rules.below_zero {
      some(:stop_at_zero) => fate == Fate.resolved and value == min(loss.had, 0)
      some(:go_below_zero) => fate == Fate.resolved and value == loss.left
      _ if loss.is_killing_blow() and loss.counter.below_zero is none => value == loss.left
      some(_) => fate == Fate.canceled and value == loss.had
      none => @board.stage is :asking(:designer(:below_zero)) and value == loss.had
    }
  }

  done = copy @board.resolution().action
  if not @board.has_target(done.target) { return @settle(:lost_target) }
  if done.amount > max_amount { return @pause(:huge_amount) }
  match @setup.replacers(@board) {
    [] if @overdraws_deck(done) => @settle(:empty_deck)
    [] if @goes_below_zero(done) => @settle_below_zero(done)
    [] => @perform(done)
    [only] => @replace(only)
    _ => @pause(:replacement_order)
  }
}

fn Engine.replace(edit self, replacer: Replacer) {
  proved require @board.may_apply(replacer)

  how = wording.replacement(@setup, @board, replacer)
  instead = @setup.instead(@board, replacer) else return @cancel_resolution(how)
  edit open = @board.resolving else panic("only an effect that's resolving is replaced")
  open.replace(replacer, instead)
  at = open.at
  @board.watch.count_replacement()
  @record_effect(:replaced, at, "{wording.title(@board, at)} would resolve, but {how}")
}

// The only place where an effect happens. It's marked as resolved first, which the chain refuses
// for an effect that has already ended.
fn Engine.perform(edit self, take done: Action) {
  claim @board.chain.fate((old @board).resolution().at) == Fate.resolved
  claim if (old @board).stage is :running { @board.is_tidy() }
  claim Engine.announce.calls.size == if @board.stage is :running { 1 } else { 0 }
  claim before Engine.announce(_, event) {
    event.happening == (old done).verb.happening and event.counter == (old done).counter
  }

  at = @board.resolution().at
  @board.resolving = none
  @board.chain.end(at, :resolved)
  if done.target is :player(seat) {
    sizes = @sizes[seat]
    if done.verb is :draw { done.amount = min(done.amount, sizes.deck) }
    if done.verb is :discard { done.amount = min(done.amount, sizes.hand) }
  }

  title = wording.title(@board, at)
  @record_effect(:resolved, at, "{title} resolves: {wording.action(@setup, @board, done)}")
  match (done.verb, done.target) {
    (:gain, :player(seat)) => @change_counter(seat, done, done.amount)
    (:lose, :player(seat)) => @change_counter(seat, done, -Int(done.amount))
    (:draw, :player(seat)) => @sizes[seat] = @sizes[seat].after_drawing(done.amount)
    (:discard, :player(seat)) => @owe_discards(seat, done.amount)
    (:destroy, :card(destroyed)) => {
      @board.in_play.retain(card => card != destroyed)
      @board.players[destroyed.owner].discards.push(destroyed.card)
    }
    (:cancel, :effect(other)) => @cancel(other, "{title} canceled it")
    _ => panic("an effect is given a target that suits its verb")
  }

  if @board.stage is :running { @announce(@setup.event_of(@board, done)) }
}

fn Engine.change_counter(edit self, seat: Seat, done: Action, by: Int) {
  at = @setup.counter_of(done)
  counter = copy @setup.design.counters[at]
  @board.players[seat].counters[at] += by
  value = @board.players[seat].counters[at]
  if counter.ends_game(value) { @end_game("{@name(seat)} has {value} {counter.name}") }
}

fn Engine.owe_discards(edit self, seat: Seat, count: Size) {
  @board.discarding = if count > 0 { Discarding { seat, count } } else { none }
}

fn Engine.discard(edit self, seat: Seat, card: CardId) {
  owed = @board.discarding else panic("a discard is only asked for when it's owed")
  @board.players[seat].discards.push(card)
  @record(:discarded, "{@name(seat)} discards {@setup.card_name(card)}")
  @owe_discards(seat, owed.count - 1)
}

fn Engine.cancel(edit self, at: Size, why: Str) {
  @board.chain.end(at, :canceled)
  @record_effect(:canceled, at, "{wording.title(@board, at)} is canceled: {why}")
}

fn Engine.cancel_resolution(edit self, why: Str) {
  at = @board.resolution().at
  @board.resolving = none
  @cancel(at, why)
}

fn Engine.cancel_chain(edit self, why: Str) {
  claim @board.chain.is_over()
  claim every at: Size {
    if (old @board).chain.fate(at) is some(fate) { @board.chain.fate(at) == fate }
  }

  @board.resolving = none
  @board.ordering = []
  for at in 0..@board.chain.links.size {
    if @board.chain.is_pending(at) { @cancel(at, why) }
  }
}

fn Engine.record_effect(edit self, kind: EntryKind, at: Size, text: Str) {
  @record(kind, text, @board.chain.number(at))
}
