// Takes people's answers, and moves the hidden cards. The rules are in engine.stet, which never
// sees those. Neither uses a port, so the same answers always lead to the same game.
import ./choices { Choice }
import ./design { CardId }
import ./engine { Progress }
import ./game { Board, Entry, Game, Role, Setup }
import ./piles { Piles }

part proofs/referee

import ./chain
import ./watch
import ./resolution

// `log` has the entries that were made since this Referee was.
pub type Referee {
  pub readonly setup: Setup,
  pub readonly board: Board,
  pub readonly piles: Piles,
  pub readonly log: List<Entry> = [],
}

pub type Refusal = game_over | stale_prompt | not_asked | no_such_choice

// Deals, and plays up to the first question. `decks` has each player's deck, from the top down.
pub fn start(take setup: Setup, decks: [List<CardId>]) -> Referee {
  require decks.size == setup.players.size
  claim result.board.is_tidy() and result.board.stage is not :running

  var piles = Piles(decks, setup.design.starting_hand)
  Progress { board, sizes, log } = take engine.begin(setup, piles.sizes())
  piles.draw_down_to(sizes)
  Referee { setup, board, piles, log }
}

pub fn resume(take setup: Setup, take saved: Game) -> Referee {
  Referee { setup, board: saved.board, piles: saved.piles }
}

pub fn Referee.game(self) -> Game { Game { board: @board, piles: @piles } }

// Takes an answer to the open question, and plays up to the next one. `choice` is a position in the
// question's list of choices.
pub fn Referee.answer(edit self, role: Role, prompt: Int, choice: Int) {
  claim if fails { identical(self, old self) }
  claim if succeeds {
    match old @board.stage {
      :asking(:player(seat, _)) => role.seat == seat
      :asking(:designer(_)) => role.is_designer
      _ => false
    }
  }

  claim if succeeds { prompt == old @board.prompt and @board.prompt == prompt + 1 }
  claim @piles.follows(old @piles)
  claim if succeeds { @board.is_tidy() and @board.stage is not :running }

  // Nothing forgets a chain's effects, its states or an effect's replacements before its time.
  claim never uses chain.Chain.new
  claim never uses watch.Watch.new except [engine.Engine.continue_turn]
  claim never uses resolution.Resolution.new except [engine.Engine.begin_resolving]

  // Short of someone's answer, only these decide anything, and each claims when it does.
  claim never uses engine.Engine.replace except [
    engine.Engine.apply,
    engine.Engine.continue_resolving,
  ]
  claim never uses engine.Engine.remedy except [
    engine.Engine.apply,
    engine.Engine.settle,
    engine.Engine.settle_below_zero,
  ]
  claim never uses engine.Engine.announce_payment except [engine.Engine.remedy]
  claim never uses engine.Engine.aim except [engine.Engine.apply, engine.Engine.find_target]
  claim never uses engine.Engine.decline except [engine.Engine.apply, engine.Engine.offer_response]

  // Nothing is paid but for a card that's played, and no card is played without an answer.
  claim never uses engine.Engine.pay except [engine.Engine.play]
  claim never uses engine.Engine.play except [engine.Engine.apply]

  // Effects only come from a card, a phase or a trigger, and only these and payments make events.
  claim never uses chain.Chain.add except [
    engine.Engine.add_effects,
    engine.Engine.announce,
    engine.Engine.announce_payment,
  ]
  claim never uses engine.Engine.announce except [
    engine.Engine.begin_phase,
    engine.Engine.play,
    engine.Engine.perform,
  ]

  chosen = @choice_of(role, prompt, choice)
  if chosen is :play(seat, card, _) | :respond(seat, card, _) | :discard(seat, card) {
    @piles.remove(seat, card)
  }

  @keep(engine.answer(@setup, @board, @piles.sizes(), chosen))
}

// Returns what an answer chooses, or fails with the reason that it's refused.
fn Referee.choice_of(self, role: Role, prompt: Int, choice: Int) -> Choice {
  :asking(question) = @board.stage else fail Refusal.game_over
  if prompt != @board.prompt { fail Refusal.stale_prompt }

  // This comes first, or another player could count the choices by trying each.
  if not question.is_for(role) { fail Refusal.not_asked }
  hand = if role.seat is some(seat) { @piles.hand(seat) } else { [] }
  choices.list(@setup, @board, question, hand).get(choice) else fail Refusal.no_such_choice
}

// Ends the game where it stands, for the designer.
pub fn Referee.stop(edit self) {
  claim if succeeds { @board.stage is :over(_) and @board.is_tidy() }

  if @board.stage is :over(_) { fail Refusal.game_over }
  @keep(engine.stop(@setup, @board, @piles.sizes()))
}

fn Referee.keep(edit self, take progress: Progress) {
  proved require piles.are_drawn_down(@piles.sizes(), progress.sizes, progress.sizes)
  claim @piles.sizes() == old progress.sizes

  Progress { board, sizes, log } = take progress
  @board = board
  @piles.draw_down_to(sizes)
  @log.append(log)
}
