// Runs a game from one question to the next. It uses no port, so the same answers always lead to
// the same game.
part resolving, rulings, triggering

import ./action { Action, InPlay, Pending, Seat, Target }
import ./chain { Chain }
import ./choices { Choice }
import ./design { CardId, Effect, Name }
import ./events { Event }
import ./game { Board, Discarding, Entry, EntryKind, Game, Player, Question, Role, Setup }
import ./issues { Issue, Remedy }
import ./piles { Piles }
import ./resolution { Replacer, Resolution }
import ./watch { Watch }
import ./wording

// `log` has the entries that were made since this Referee was.
pub type Referee {
  pub readonly setup: Setup,
  pub readonly board: Board,
  pub readonly piles: Piles,
  pub readonly log: List<Entry> = [],
}

pub type Refusal = game_over | stale_prompt | not_asked | no_such_choice

// Deals, and plays up to the first question. `decks` has each player's deck, from the top down.
pub fn start(take setup: Setup, decks: [List<CardId>]) -> Referee {
  require decks.size == setup.players.size

  player = Player { counters: setup.design.counters.map(counter => Int(counter.start)) }
  board = Board { players: List.filled(decks.size, player) }
  var referee = Referee { setup, board, piles: Piles(decks) }
  for seat in 0..decks.size { referee.piles.draw(seat, referee.setup.design.starting_hand) }

  referee.begin_phase()
  referee.advance()
  referee
}

pub fn resume(take setup: Setup, take saved: Game) -> Referee {
  Referee { setup, board: saved.board, piles: saved.piles }
}

pub fn Referee.game(self) -> Game { Game { board: @board, piles: @piles } }

// Takes an answer to the open question, and plays up to the next one. `choice` is a position in the
// question's list of choices.
pub fn Referee.answer(edit self, role: Role, prompt: Int, choice: Int) {
  claim if fails { identical(self, old self) }
  claim if succeeds {
    old @board.stage is :asking(question) and question.is_for(role)
  }

  claim if succeeds { prompt == old @board.prompt and @board.prompt == prompt + 1 }

  // Nothing forgets a chain's effects, its states or an effect's replacements before its time.
  claim never uses Chain.new
  claim never uses Watch.new except [Referee.continue_turn]
  claim never uses Resolution.new except [Referee.begin_resolving]

  :asking(question) = @board.stage else fail Refusal.game_over
  if prompt != @board.prompt { fail Refusal.stale_prompt }

  // This comes first, or another player could count the choices by trying each.
  if not question.is_for(role) { fail Refusal.not_asked }
  hand = if role.seat is some(seat) { @piles.hand(seat) } else { [] }
  chosen = choices.list(@setup, @board, question, hand).get(choice) else fail Refusal.no_such_choice

  if question is :designer(_) {
    @record(:ruled, "The designer rules: {wording.choice(@setup, @board, chosen)}")
  }

  @board.stage = :running
  @apply(chosen)
  @advance()
  @board.prompt = prompt + 1
}

// Ends the game where it stands, for the designer.
pub fn Referee.stop(edit self) {
  if @board.stage is :over(_) { fail Refusal.game_over }
  @end_game("The designer stopped the playtest")
}

fn Referee.apply(edit self, chosen: Choice) {
  proved require if chosen is :replace(replacer) { @board.may_apply(replacer) }

  match chosen {
    :pass => @board.plays_left = 0
    :play(seat, card) => {
      @board.plays_left -= 1
      @play(seat, card)
    }
    :decline => @decline()
    :respond(seat, card) => @play(seat, card)
    :put_next(at) => @put_next(at)
    :aim(at, target) => @aim(at, target)
    :discard(seat, card) => @discard(seat, card)
    :replace(replacer) => @replace(replacer)
    :remedy(remedy) => @remedy(remedy)
  }
}

// This ends within a turn, since a checked design has a phase that asks for a play.
fn Referee.advance(edit self) {
  // So who is asked what says nothing about anyone's cards.
  claim never uses Piles.hand

  while @board.stage is :running { @step() }
}

// Does the one thing that has to come next, or asks about it.
fn Referee.step(edit self) {
  if @board.discarding is some(owed) { return @ask(:player(owed.seat, :discard)) }
  if @board.chain.is_over() { return @continue_turn() }
  if @board.watch.length_issue(@board.chain) is some(issue) { return @pause(issue) }
  if @board.resolving is not none { return @continue_resolving() }
  if not @board.chain.unordered().is_empty() { return @order_triggers() }

  stack = @board.chain.stack()
  unaimed = stack.first_where(at => @board.chain.links[at].effect.action.target is :unchosen(_))
  if unaimed is some(at) { return @find_target(at) }
  if @board.declined is some(count) { return @offer_response(stack[0], count) }
  @begin_resolving(stack[0])
}

// Goes round the table, ending with the controller of the effect that would resolve next. Anyone
// who holds a card is asked, since skipping those who have no response would give that away.
fn Referee.offer_response(edit self, top: Size, declined: Size) {
  if declined == @board.players.size or not @setup.design.cards.any(card => card.is_response) {
    @board.declined = none
    return
  }

  seat = (@board.chain.links[top].effect.controller + 1 + declined) % @board.players.size
  if @piles.sizes()[seat].hand == 0 { @decline() } else { @ask(:player(seat, :respond)) }
}

fn Referee.decline(edit self) {
  @board.declined =
    (@board.declined else panic("a response is only declined when it's offered")) + 1
}

fn Referee.continue_turn(edit self) {
  proved require @board.chain.is_over()

  @board.chain.close()
  @board.watch = Watch()
  @board.declined = none
  if @board.plays_left > 0 { return @ask(:player(@board.active(), :play)) }
  @board.phase = (@board.phase + 1) % @setup.design.phases.size
  if @board.phase == 0 { @board.turn += 1 }
  @begin_phase()
}

fn Referee.begin_phase(edit self) {
  phase = copy @setup.phase(@board)
  @board.plays_left = phase.plays
  @record(:phase, "{@name(@board.active())} begins {phase.name}")
  @add_effects(phase.name, @board.active(), phase.effects)
  @announce(Event { happening: :phase, player: @board.active(), phase: phase.name })
}

fn Referee.play(edit self, seat: Seat, id: CardId) {
  card = copy @setup.design.cards[id]
  @piles.remove(seat, id)
  @board.cards_played += 1
  @record(:played, "{@name(seat)} plays {card.name}")
  @add_effects(card.name, seat, card.effects)
  @board.declined = 0

  // The card isn't in play yet, so it doesn't trigger on being played itself.
  @announce(Event { happening: :play, player: seat, phase: @setup.phase(@board).name })
  if card.stays_in_play() {
    @board.in_play.push(InPlay { number: @board.cards_played, card: id, owner: seat })
  } else {
    @board.players[seat].discards.push(id)
  }
}

fn Referee.end_game(edit self, why: Str) {
  claim @board.chain.is_over()

  @cancel_chain("the game is over")
  @record(:over, why)
  @board.stage = :over(why)
}

fn Referee.ask(edit self, question: Question) { @board.stage = :asking(question) }

fn Referee.record(edit self, kind: EntryKind, text: Str, effect: Int? = none) {
  @log.push(Entry { turn: @board.turn, phase: @setup.phase(@board).name, kind, effect, text })
}

fn Referee.name(self, seat: Seat) -> Str { @setup.players[seat] }
