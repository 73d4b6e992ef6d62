// The answers that a question allows.
import ./action { Seat, Target }
import ./design { CardId }
import ./game { Board, Question, Setup }
import ./issues { Remedy }
import ./resolution { Replacer }

pub type Choice =
  | pass
  | play(Seat, CardId)
  | decline
  | respond(Seat, CardId)
  | put_next(Size)
  | aim(Size, Target)
  | discard(Seat, CardId)
  | replace(Replacer)
  | remedy(Remedy)

// `hand` is that of whoever is asked. It's the only hidden thing that this can see.
pub fn list(setup: Setup, board: Board, question: Question, hand: [CardId]) -> List<Choice> {
  claim every choice in result {
    if choice is :replace(replacer) { board.may_apply(replacer) }
  }

  match question {
    :player(seat, :play) => [Choice.pass] + Set.of(hand).map(card => Choice.play(seat, card))
    :player(seat, :respond) => {
      responses = Set.of(hand.filter(card => setup.design.cards[card].is_response))
      [Choice.decline] + responses.map(card => Choice.respond(seat, card))
    }
    :player(seat, :order) => board.unordered_of(seat).map(at => Choice.put_next(at))
    :player(_, :target(at)) => targets(board, at).map(target => Choice.aim(at, target))
    :player(seat, :discard) => Set.of(hand).map(card => Choice.discard(seat, card))
    :designer(:replacement_order) => setup.replacers(board).map(it => Choice.replace(it))
    :designer(issue) => issue.remedies().map(remedy => Choice.remedy(remedy))
  }
}

// What the effect at this position of the chain may be aimed at.
pub fn targets(board: Board, at: Size) -> List<Target> {
  effect = board.chain.links[at].effect
  :unchosen(scope) = effect.action.target else panic("a target is only chosen once")
  players = List.filled_by(board.players.size, seat => Target.player(seat))
  match scope {
    :players => players
    :opponents => players.filter(player => player != :player(effect.controller))
    :cards => board.in_play.map(card => Target.card(card))
    :effects => board.chain.stack().filter(other => other != at).map(other => Target.effect(other))
  }
}
