// Paying for a card that has just been played. A payment isn't an effect, so it's never on the
// chain, where it could be replaced or canceled.
part of engine

fn Engine.pay(edit self, seat: Seat, price: Price) {
  for at, amount in price.counters {
    if amount == 0 { continue }
    @board.players[seat].counters[at] -= amount
    @record(:paid, "{@name(seat)} pays {amount} {@setup.design.counters[at].name}")
  }

  @owe_discards(seat, price.discards)
}
