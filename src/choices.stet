// The answers that a question allows.
import ./action { Seat, Target }
import ./design { CardId }
import ./game { Board, Question, Setup }
import ./issues { Remedy }
import ./prices { Price }
import ./resolution { Replacer }

// A card comes with its price, which is what its option shows and what its player pays.
pub type Choice =
  | pass
  | play(Seat, CardId, Price)
  | decline
  | respond(Seat, CardId, Price)
  | put_next(Size)
  | aim(Size, Target)
  | discard(Seat, CardId)
  | replace(Replacer)
  | remedy(Remedy)

// `hand` is that of whoever is asked. It's the only hidden thing that this can see.
pub fn list(setup: Setup, board: Board, question: Question, hand: [CardId]) -> List<Choice> {
  claim every choice in result {
    if choice is :replace(replacer) { board.may_apply(replacer) }
  }

  match question {
    :player(seat, :play) => {
      payable = quotes(setup, board, question, hand).filter(it => it.is_payable)
      [Choice.pass] + payable.map(it => Choice.play(seat, it.card, it.price))
    }
    :player(seat, :respond) => {
      payable = quotes(setup, board, question, hand).filter(it => it.is_payable)
      [Choice.decline] + payable.map(it => Choice.respond(seat, it.card, it.price))
    }
    :player(seat, :order) => board.unordered_of(seat).map(at => Choice.put_next(at))
    :player(_, :target(at)) => targets(board, at).map(target => Choice.aim(at, target))
    :player(seat, :discard) => Set.of(hand).map(card => Choice.discard(seat, card))
    :designer(:replacement_order) => setup.replacers(board).map(it => Choice.replace(it))
    :designer(issue) => issue.remedies().map(remedy => Choice.remedy(remedy))
  }
}

pub data Quote { card: CardId, price: Price, is_payable: Bool }

// The cards that could answer this question if they were free, each once, in hand order.
pub fn quotes(setup: Setup, board: Board, question: Question, hand: [CardId]) -> List<Quote> {
  :player(seat, ask) = question else return []
  if ask is not (:play | :respond) { return [] }

  (rules, held) = (setup.design, board.players[seat].counters)
  changes = prices.changes_for(rules, board.in_play, seat)
  Set.of(hand.filter(card => ask is :play or rules.cards[card].is_response)).map(card => {
    price = prices.of(rules, card, changes)
    Quote { card, price, is_payable: price.is_payable(rules, held, hand.size - 1) }
  })
}

// What the effect at this position of the chain may be aimed at.
pub fn targets(board: Board, at: Size) -> List<Target> {
  effect = board.chain.links[at].effect
  :unchosen(scope) = effect.action.target else panic("a target is only chosen once")
  players = List.filled_by(board.players.size, seat => Target.player(seat))
  match scope {
    :players => players
    :opponents => players.filter(player => player != :player(effect.controller))
    :cards => board.in_play.map(card => Target.card(card))
    :effects => board.chain.stack().filter(other => other != at).map(other => Target.effect(other))
  }
}
