// Paying for a card that has just been played. A payment isn't an effect, so it's never on the
// chain, where it could be replaced or canceled.
part of engine

fn Engine.pay(edit self, seat: Seat, card: CardId, price: Price) {
  claim is_charged(old @board, @board, seat, price.counters)

  for at, amount in price.counters {
    if amount == 0 { continue }
    @board.players[seat].counters[at] -= amount
    @record(:paid, "{@name(seat)} pays {amount} {@setup.design.counters[at].name}")
  }

  @owe_discards(seat, price.discards)
  @board.paying = Payment { seat, card, price }
}

// Whether paying triggers anything is only an issue if it would make a difference.
fn Engine.finish_paying(edit self) {
  if @payment_triggers().is_empty() { @board.paying = none } else { @settle(:cost_triggers) }
}

fn Engine.announce_payment(edit self) {
  spec made = (old self).payment_triggers()
  claim @board.chain.links
    == (old @board).chain.links + made.map(effect => chain.Link { effect, status: :unordered })
  claim @board.paying is none

  for effect in @payment_triggers() { _ = @add(:triggered, effect) }
  @board.paying = none
}

// The effects that the payment would trigger, in the order paid. The card that's being paid for is
// already in play, but doesn't count.
fn Engine.payment_triggers(self) -> List<Pending> {
  others = @board.in_play.filter(held => held.number != @board.cards_played)
  @payment_events().flat_map(event => events.triggered(@setup.design, others, event))
}

fn Engine.payment_events(self) -> List<Event> {
  Payment { seat: player, price, card: _ } = @board.payment()
  phase = @setup.phase(@board).name
  losses = List.filled_by(price.counters.size, at => Event {
    happening: :lose,
    player,
    phase,
    counter: @setup.design.counters[at].name,
    amount: price.counters[at],
  })

  discards = Event { happening: :discard, player, phase, amount: price.discards }
  (losses + [discards]).filter(event => event.amount > 0)
}
