// The answers that a question allows.
import ./action { Seat, Target }
import ./design { CardId }
import ./game { Board, Question, Setup }
import ./issues { Remedy }
import ./prices { Price }
import ./resolution { Replacer }

// A card comes with its price, which is what its option shows and what its player pays.
pub type Choice =
  | pass
  | play(Seat, CardId, Price)
  | decline
  | respond(Seat, CardId, Price)
  | put_next(Size)
  | aim(Size, Target)
  | discard(Seat, CardId)
  | replace(Replacer)
  | remedy(Remedy)

// `hand` is that of whoever is asked. It's the only hidden thing that this can see.
pub fn list(setup: Setup, board: Board, question: Question, hand: [CardId]) -> List<Choice> {
  claim every choice in result {
    if choice is :replace(replacer) { board.may_apply(replacer) }
  }

  // A card is offered if and only if its player can pay for it, and at its right price.
  claim every choice in result {
    if choice is :play(seat, card, price) | :respond(seat, card, price) {
      question is :player(asked, _)
        and asked == seat
        and board.may_charge(setup.design, seat, card, price, hand.size - 1)
    }
  }

  // A response prompt offers Pass, and then only response cards from the hand.
  claim if question is :player(_, :respond) {
    result.first() == Choice.decline and every at in 1..result.size {
      result[at] is :respond(_, card, _) and hand.has(card) and setup.design.cards[card].is_response
    }
  }

  claim if question is :player(seat, ask) {
    every card in hand {
      every price: Price {
        if board.may_charge(setup.design, seat, card, price, hand.size - 1) {
          (ask is not :play or result.has(:play(seat, card, price)))
            and if ask is :respond and setup.design.cards[card].is_response {
              result.has(:respond(seat, card, price))
            }
        }
      }
    }
  }

  match question {
    :player(seat, :play) => {
      payable = quotes(setup, board, question, hand).filter(it => it.is_payable)
      [Choice.pass] + payable.map(it => Choice.play(seat, it.card, it.price))
    }
    :player(seat, :respond) => {
      payable = quotes(setup, board, question, hand).filter(it => it.is_payable)
      [Choice.decline] + payable.map(it => Choice.respond(seat, it.card, it.price))
    }
    :player(seat, :order) => board.unordered_of(seat).map(at => Choice.put_next(at))
    :player(_, :target(at)) => targets(board, at).map(target => Choice.aim(at, target))
    :player(seat, :discard) => Set.of(hand).map(card => Choice.discard(seat, card))
    :designer(:replacement_order) => setup.replacers(board).map(it => Choice.replace(it))
    :designer(issue) => issue.remedies().map(remedy => Choice.remedy(remedy))
  }
}

pub data Quote { card: CardId, price: Price, is_payable: Bool }

// The cards that could answer this question if they were free, each once, in hand order.
pub fn quotes(setup: Setup, board: Board, question: Question, hand: [CardId]) -> List<Quote> {
  claim every quote in result {
    question is :player(seat, _)
      and quote.price.is_right(setup.design, board.in_play, seat, quote.card)
      and quote.is_payable
        == board.may_charge(setup.design, seat, quote.card, quote.price, hand.size - 1)
  }

  claim every quote in result {
    hand.has(quote.card)
      and (question is :player(_, :play) or setup.design.cards[quote.card].is_response)
  }

  claim every card in hand {
    if question is :player(_, :play)
        or (question is :player(_, :respond) and setup.design.cards[card].is_response) {
      any quote in result { quote.card == card }
    }
  }

  :player(seat, ask) = question else return []
  if ask is not (:play | :respond) { return [] }

  (design, held) = (setup.design, board.players[seat].counters)
  changes = prices.changes_for(design, board.in_play, seat)
  Set.of(hand.filter(card => ask is :play or design.cards[card].is_response)).map(card => {
    price = prices.of(design, card, changes)
    Quote { card, price, is_payable: price.is_payable(design, held, hand.size - 1) }
  })
}

// What the effect at this position of the chain may be aimed at.
pub fn targets(board: Board, at: Size) -> List<Target> {
  effect = board.chain.links[at].effect
  :unchosen(scope) = effect.action.target else panic("a target is only chosen once")
  players = List.filled_by(board.players.size, seat => Target.player(seat))
  match scope {
    :players => players
    :opponents => players.filter(player => player != :player(effect.controller))
    :cards => board.in_play.map(card => Target.card(card))
    :effects => board.chain.stack().filter(other => other != at).map(other => Target.effect(other))
  }
}
