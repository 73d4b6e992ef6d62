// The rules for skips in README.md, as the terms in which they're claimed, and a proof that a skip
// costs its player nothing.
part of responses

// As far as everyone can tell, this player might hold a response that they can pay for.
pub spec fn might_respond(setup: Setup, board: Board, seat: Seat, hand_size: Int) -> Bool {
  any id, card in setup.design.cards {
    card.is_response and might_hold(setup, board, seat, id) and any price: Price {
      board.may_charge(setup.design, seat, id, price, hand_size - 1)
    }
  }
}

spec fn might_hold(setup: Setup, board: Board, seat: Seat, id: Int) -> Bool {
  setup.is_stacked?.get(seat) is not some(false)
    or times_shown(board, seat, id) < (setup.design.cards.get(id)?.copies else 0)
}

spec fn times_shown(board: Board, seat: Seat, id: Int) -> Int {
  board.in_play.count(held => held.owner == seat and held.card == id)
    + (board.players.get(seat)?.discards else []).count(card => card == id)
}

// Whatever a skipped player holds, asking them would have offered only Pass. This takes it as given
// that nobody with a shuffled deck has more copies of a card than the design does. Nothing calls
// this: it's here to be proved.
pub fn skip_loses_nothing(
  setup: Setup,
  board: Board,
  seat: Seat,
  hand: [CardId],
) -> ProofOnly<Bool> {
  proved require not might_respond(setup, board, seat, hand.size)
  proved require if setup.is_stacked?.get(seat) is some(false) {
    every id, card in setup.design.cards {
      hand.count(held => held == id) + times_shown(board, seat, id) <= card.copies
    }
  }

  claim result

  offered = choices.list(setup, board, :player(seat, :respond), hand)
  proof_only(offered == [:decline])
}
