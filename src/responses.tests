import ./action { InPlay }
import ./playing { deal }

// The player holds one card, and every card is free.
fn may_respond(setup: Setup, board: Board, seat: Seat) -> Bool {
  are_possible(setup, board, seat, 1, setup.design.cards.map(_ => Price {
    counters: [0, 0],
    discards: 0,
  }))
}

// Ann has the only Deny that the design gives her. `is_stacked` is by seat.
fn may_ann_respond(is_stacked: List<Bool>?, change: fn(edit Board)) -> Bool {
  duel = deal(["Deny Blank", "Deny Blank"])
  var board = copy duel.board
  change(edit board)
  may_respond(Setup { ..duel.setup, is_stacked }, board, 0)
}

const deny = 0  // It's the first card that's dealt.

test "a player's own copies in play and in their discards count, and nobody else's" {
  shuffled: List<Bool> = [false, true]
  (seat, is_possible) = each((0, false), (1, true))
  expect may_ann_respond(shuffled, board => board.players[seat].discards.push(deny)) == is_possible
  expect may_ann_respond(shuffled, board => {
    board.in_play.push(InPlay { number: 1, card: deny, owner: seat })
  }) == is_possible
}

test "a deck that was stacked, or may have been, could always have another copy" {
  stacked: List<Bool> = [true, false]
  expect may_ann_respond(stacked, board => board.players[0].discards.push(deny))
  expect may_ann_respond(none, board => board.players[0].discards.push(deny))
}

test "a response with no copies can only be in a stacked deck" {
  duel = deal(["Deny", "Deny"])
  var setup = Setup { ..duel.setup, is_stacked: [true, false] }
  setup.design.cards[0].copies = 0
  expect may_respond(setup, duel.board, 0) and not may_respond(setup, duel.board, 1)
}
