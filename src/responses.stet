// Whether a player has to be asked for a response. That's judged from what everyone can see, and
// never from the hand, or who is asked would show who holds one.
import ./action { Seat }
import ./game { Board, Setup }
import ./prices

// Returns whether this player could pay for a response that they might hold.
pub fn are_possible(setup: Setup, board: Board, seat: Seat, hand_size: Size) -> Bool {
  if hand_size == 0 { return false }

  (rules, held) = (setup.design, board.players[seat].counters)
  changes = prices.changes_for(rules, board.in_play, seat)
  for id, card in rules.cards {
    if card.is_response and prices.of(rules, id, changes).is_payable(rules, held, hand_size - 1) {
      return true
    }
  }

  false
}
