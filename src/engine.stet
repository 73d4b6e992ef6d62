// Applies the rules, from one question to the next. It's told how many cards each deck and hand has
// but never which, so nothing that it does, asks or logs can give a hidden card away.
part paying, resolving, rulings, triggering, proofs/losses, proofs/payments

import ./action { Action, InPlay, Pending, Seat, Target }
import ./chain { Fate }
import ./choices { Choice }
import ./design { CardId, Counter, Design, Effect, Name }
import ./events { Event }
import ./game { Board, Discarding, Entry, EntryKind, Payment, Player, Question, Setup }
import ./issues { Issue, Remedy }
import ./piles { Sizes }
import ./prices { Price, PriceList }
import ./resolution { Replacer, Resolution }
import ./responses
import ./watch { Watch }
import ./wording

type Engine {
  setup: read Setup,
  board: Board,
  sizes: List<Sizes>,
  log: List<Entry> = [],
  price_list: PriceList = PriceList(),
}
  // The sizes only change by draws, which the Referee can then make.
  claim every method { piles.are_drawn_down(old @sizes, @sizes, @sizes) }
  claim @price_list.is_for(@setup.design)

// Where a game has got to. `sizes` shows how far each deck was drawn, and `log` has the new
// entries.
pub data Progress { board: Board, sizes: List<Sizes>, log: List<Entry> }

// Plays up to the first question, once the hands have been dealt.
pub fn begin(setup: Setup, take sizes: List<Sizes>) -> Progress {
  player = Player { counters: setup.design.counters.map(counter => Int(counter.start)) }
  var engine = Engine { setup, board: Board { players: List.filled(sizes.size, player) }, sizes }
  engine.begin_phase()
  engine.advance()
  engine.progress()
}

// Acts on the answer to the open question, and plays up to the next one. A card that the answer
// plays or discards has already left its hand.
pub fn answer(
  setup: Setup,
  take board: Board,
  take sizes: List<Sizes>,
  chosen: Choice,
) -> Progress {
  proved require if chosen is :replace(replacer) { board.may_apply(replacer) }
  proved require if chosen is :play(seat, card, price) | :respond(seat, card, price) {
    board.may_charge(setup.design, seat, card, price, sizes.get(seat)?.hand else 0)
  }

  claim result.board.prompt == old board.prompt + 1
  claim result.board.is_tidy() and result.board.stage is not :running

  next_prompt = board.prompt + 1
  var engine = Engine { setup, board, sizes }
  if engine.board.stage is :asking(:designer(_)) {
    engine.record(:ruled, "The designer rules: {wording.choice(setup, engine.board, chosen)}")
  }

  engine.board.stage = :running
  engine.apply(chosen)
  engine.advance()
  engine.board.prompt = next_prompt
  engine.progress()
}

pub fn stop(setup: Setup, take board: Board, take sizes: List<Sizes>) -> Progress {
  var engine = Engine { setup, board, sizes }
  engine.end_game("The designer stopped the playtest")
  engine.board.chain.close()  // This makes room for the lines that canceled its effects.
  engine.progress()
}

fn Engine.progress(take self) -> Progress { Progress { board: @board, sizes: @sizes, log: @log } }

fn Engine.apply(edit self, chosen: Choice) {
  proved require if chosen is :replace(replacer) { @board.may_apply(replacer) }
  proved require if chosen is :play(seat, card, price) | :respond(seat, card, price) {
    @board.may_charge(@setup.design, seat, card, price, @sizes.get(seat)?.hand else 0)
  }

  // A card is paid for as it's played, at the price that was chosen with it.
  claim if chosen is :play(seat, card, price) | :respond(seat, card, price) {
    is_charged(old @board, @board, seat, price.counters)
      and @board.paying == Payment { seat, card, price }
      and owed_by(@board, seat) == price.discards
  }

  // Whatever the price, playing a card never puts a counter below zero or ends the game.
  claim if chosen is :play(_, _, _) | :respond(_, _, _) {
    @board.stage == old @board.stage and are_left_safe((old @setup).design, old @board, @board)
  }

  // Passing on a response does just what a skip does.
  claim if chosen is :decline {
    is_passed(old @board, @board) and @log == old @log and @sizes == old @sizes
  }

  // Each discard that's made settles just one that was owed.
  claim if chosen is :discard(seat, _) {
    owed_by(@board, seat) == ((old @board).discarding?.count else 0) - 1
  }

  match chosen {
    :pass => @board.plays_left = 0
    :play(seat, card, price) => {
      @board.plays_left -= 1
      @play(seat, card, price)
    }
    :decline => @decline()
    :respond(seat, card, price) => @play(seat, card, price)
    :put_next(at) => @put_next(at)
    :aim(at, target) => @aim(at, target)
    :discard(seat, card) => @discard(seat, card)
    :replace(replacer) => @replace(replacer)
    :remedy(remedy) => @remedy(remedy, "the designer's ruling")
  }
}

// This ends within a turn, since a checked design has a phase that asks for a play.
fn Engine.advance(edit self) {
  proved require @board.is_tidy()
  claim @board.is_tidy() and @board.stage is not :running

  while @board.stage is :running { @step() }
}

// Does the one thing that has to come next, or asks about it.
fn Engine.step(edit self) {
  proved require @board.stage is :running
  claim @board.is_tidy()
  claim (old @board).chain.is_over()
    or (@board.turn, @board.phase) == old (@board.turn, @board.phase)

  // While a discard is owed, all that happens is that it's asked for.
  claim if (old @board).discarding is some(owed) {
    identical(@board, Board { ..old @board, stage: :asking(:player(owed.seat, :discard)) })
  }

  // Only the top effect begins to resolve, once all are ordered and aimed and nobody may respond.
  claim before Engine.begin_resolving(engine, at) {
    engine.board.is_settled()
      and engine.board.chain.rank(at) is not none
      and every other, link in engine.board.chain.links {
        not engine.board.chain.is_above(other, at)
          and (link.status is :ended(_) or link.effect.action.target is not :unchosen(_))
      }
  }

  if @board.discarding is some(owed) { return @ask(:player(owed.seat, :discard)) }
  if @board.paying is not none { return @finish_paying() }
  if @board.chain.is_over() { return @continue_turn() }
  if @board.watch.count_issue(@board.chain) is some(issue) { return @pause(issue) }
  if @board.resolving is not none { return @continue_resolving() }
  if not @board.chain.unordered().is_empty() { return @order_triggers() }

  stack = @board.chain.stack()
  unaimed = stack.first_where(at => @board.chain.links[at].effect.action.target is :unchosen(_))
  if unaimed is some(at) { return @find_target(at) }
  if @board.declined is some(count) { return @offer_response(stack[0], count) }
  @begin_resolving(stack[0])
}

// Goes round the table, ending with the controller of the effect that would resolve next. A player
// who plainly can't respond is skipped, as if they had passed.
fn Engine.offer_response(edit self, top: Size, declined: Size) {
  spec was = old @board
  spec next = (was.chain.links[top].effect.controller + 1 + declined) % was.players.size
  claim @log == old @log and @sizes == old @sizes

  // The next player is asked if and only if they might respond. Otherwise it's as if they'd passed.
  claim if declined != was.players.size and @setup.design.cards.any(card => card.is_response) {
    if responses.might_respond(@setup, was, next, @sizes[next].hand) {
      identical(@board, Board { ..was, stage: :asking(:player(next, :respond)) })
    } else {
      is_passed(was, @board)
    }
  }

  if declined == @board.players.size or not @setup.design.cards.any(card => card.is_response) {
    @board.declined = none
    return
  }

  seat = (@board.chain.links[top].effect.controller + 1 + declined) % @board.players.size
  @price_list.update(@setup.design, @board.in_play, seat)
  priced = @price_list.for_seat(seat)
  if responses.are_possible(@setup, @board, seat, @sizes[seat].hand, priced) {
    @ask(:player(seat, :respond))
  } else {
    @decline()
  }
}

// One more player hasn't responded, and nothing else has changed.
spec fn is_passed(before: Board, after: Board) -> Bool {
  before.declined is some(count)
    and after.declined is some(now)
    and now == count + 1
    and identical(after, Board { ..before, declined: after.declined })
}

fn Engine.decline(edit self) {
  @board.declined =
    (@board.declined else panic("a response is only declined when it's offered")) + 1
}

fn Engine.continue_turn(edit self) {
  proved require @board.chain.is_over()

  @board.chain.close()
  @board.watch = Watch()
  @board.declined = none
  if @board.plays_left > 0 { return @ask(:player(@board.active(), :play)) }
  @board.phase = (@board.phase + 1) % @setup.design.phases.size
  if @board.phase == 0 { @board.turn += 1 }
  @begin_phase()
}

fn Engine.begin_phase(edit self) {
  claim Engine.announce.calls.size == 1
  claim before Engine.announce(engine, event) {
    event == Event {
      happening: :phase,
      player: engine.board.active(),
      phase: engine.setup.phase(engine.board).name,
    }
  }

  phase = copy @setup.phase(@board)
  @board.plays_left = phase.plays
  @record(:phase, "{@name(@board.active())} begins {phase.name}")
  @add_effects(phase.name, @board.active(), phase.effects)
  @announce(Event { happening: :phase, player: @board.active(), phase: phase.name })
}

fn Engine.play(edit self, seat: Seat, id: CardId, price: Price) {
  claim Engine.announce.calls.size == 1
  claim before Engine.announce(engine, event) {
    event.happening is :play
      and event.player == seat
      and engine.board.in_play == (old @board).in_play
  }

  card = copy @setup.design.cards[id]
  @board.cards_played += 1
  @record(:played, "{@name(seat)} plays {card.name}")
  @add_effects(card.name, seat, card.effects)
  @board.declined = 0

  // The card isn't in play yet, so it doesn't trigger on being played itself.
  @announce(Event { happening: :play, player: seat, phase: @setup.phase(@board).name })
  if card.stays_in_play() {
    @board.in_play.push(InPlay { number: @board.cards_played, card: id, owner: seat })
  } else {
    @board.players[seat].discards.push(id)
  }

  @pay(seat, id, price)
}

fn Engine.end_game(edit self, why: Str) {
  claim @board.chain.is_over()

  @cancel_chain("the game is over")
  @record(:over, why)
  @board.stage = :over(why)
}

fn Engine.ask(edit self, question: Question) { @board.stage = :asking(question) }

fn Engine.record(edit self, kind: EntryKind, text: Str, effect: Int? = none) {
  @log.push(Entry { turn: @board.turn, phase: @setup.phase(@board).name, kind, effect, text })
}

fn Engine.name(self, seat: Seat) -> Str { @setup.players[seat] }
