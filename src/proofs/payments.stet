// The terms in which `apply` claims what a card's player pays.
part of engine

// This player's counters have gone down by these amounts, and nobody else's have changed.
spec fn is_charged(before: Board, after: Board, seat: Seat, amounts: [Size]) -> Bool {
  after.players.size == before.players.size and every who, player in after.players {
    had = before.players[who].counters
    player.counters.size == had.size and every at, value in player.counters {
      value == had[at] - if who == seat { amounts.get(at) else 0 } else { 0 }
    }
  }
}

// No counter that has changed is below zero, or at a value that ends the game.
spec fn are_left_safe(design: Design, before: Board, after: Board) -> Bool {
  every who, player in after.players {
    every at, value in player.counters {
      before.players.get(who)?.counters.get(at) == value or prices.is_safe(design, at, value)
    }
  }
}

// How many cards this player still has to discard.
spec fn owed_by(board: Board, seat: Seat) -> Int {
  if board.discarding is some(owed) and owed.seat == seat { owed.count } else { 0 }
}
