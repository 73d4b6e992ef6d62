// The rules for prices in README.md, as the terms in which prompts and payments are claimed.
part of prices

// In each counter it's the card's cost, plus each change in play that fits the player, or zero.
pub spec fn Price.is_right(
  self,
  design: Design,
  in_play: [InPlay],
  seat: Seat,
  id: CardId,
) -> Bool {
  card = design.cards.get(id) else return false
  @discards == card.discard_cost
    and @counters.size == design.counters.size
    and every at, counter in design.counters {
      @counters[at]
        == max(0, cost_in(card, counter.name) + surcharge(design, in_play, seat, counter.name))
    }
}

// These are the player's prices for each of the design's cards.
pub spec fn are_right(priced: [Price], design: Design, in_play: [InPlay], seat: Seat) -> Bool {
  priced.size == design.cards.size
    and every id, price in priced { price.is_right(design, in_play, seat, id) }
}

pub spec fn PriceList.is_for(self, design: Design) -> Bool {
  every seat, priced in @by_seat { are_right(priced, design, @in_play, seat) }
}

spec fn cost_in(card: Card, counter: Name) -> Int {
  card.cost.sum(cost => if cost.counter == counter { Int(cost.amount) } else { 0 })
}

spec fn surcharge(design: Design, in_play: [InPlay], seat: Seat, counter: Name) -> Int {
  in_play.sum(held => {
    surcharge_of(design.cards.get(held.card)?.cost_changes else [], held.owner == seat, counter)
  })
}

spec fn surcharge_of(changes: [CostChange], is_own: Bool, counter: Name) -> Int {
  changes.sum(change => {
    is_for_them = if is_own { change.who is not :opponent } else { change.who is not :you }
    if is_for_them and change.counter == counter { Int(change.plus) } else { 0 }
  })
}

// The player has enough other cards, and each counter that they'd pay would be left safe.
pub spec fn Price.is_within(self, design: Design, held: [Int], other_cards: Int) -> Bool {
  @discards <= other_cards and every at, amount in @counters {
    amount == 0 or (held.get(at) is some(had) and is_safe(design, at, had - amount))
  }
}

// This value of the counter at position `at` isn't below zero, and doesn't end the game.
pub spec fn is_safe(design: Design, at: Int, value: Int) -> Bool {
  counter = design.counters.get(at) else return false
  mark = counter.ends_at else return value >= 0
  value >= 0 and if mark < counter.start { value > mark } else { value < mark }
}
