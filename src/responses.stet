// Whether a player has to be asked for a response. That's judged from what everyone can see, and
// never from the hand, or who is asked would show who holds one.
part proofs/responses

import ./action { Seat }
import ./choices
import ./design { CardId, Design }
import ./game { Board, Setup }
import ./prices { Price }

// Returns whether this player could pay for a response that they might hold. `priced` has
// their price for each of the design's cards.
pub fn are_possible(
  setup: Setup,
  board: Board,
  seat: Seat,
  hand_size: Size,
  priced: [Price],
) -> Bool {
  proved require prices.are_right(priced, setup.design, board.in_play, seat)
  claim result == might_respond(setup, board, seat, hand_size)

  if hand_size == 0 { return false }

  (design, held) = (setup.design, board.players[seat].counters)
  shown = copies_shown(design, board, seat)
  for id, card in design.cards {
    if not card.is_response or (setup.is_shuffled(seat) and shown[id] >= card.copies) { continue }
    if priced[id].is_payable(design, held, hand_size - 1) { return true }
  }

  false
}

// How many copies of each card this player has in play or in their discards.
fn copies_shown(design: Design, board: Board, seat: Seat) -> List<Int> {
  claim result.size == design.cards.size
  claim every id, count in result { count == times_shown(board, seat, id) }

  var shown = List.filled(design.cards.size, 0)
  for held in board.in_play {
    if held.owner == seat { shown[held.card] += 1 }
  }

  for id in board.players[seat].discards { shown[id] += 1 }
  shown
}
