// What a card costs a player, and whether they can pay it.
part proofs/prices

import ./action { InPlay, Seat }
import ./design { Card, CardId, CostChange, Design, Name }
import ./events

// `counters` is in the order of `Design.counters`.
pub data Price { counters: List<Size>, discards: Size }

// What the cards in play add to this player's prices, in each counter. It's the same for all of
// their cards, so a prompt works it out once.
pub fn changes_for(design: Design, in_play: [InPlay], seat: Seat) -> List<Int> {
  claim result.size == design.counters.size
  claim every at, counter in design.counters {
    result[at] == surcharge(design, in_play, seat, counter.name)
  }

  design.counters.map(counter => change_in(design, in_play, seat, counter.name))
}

fn change_in(design: Design, in_play: [InPlay], seat: Seat, counter: Name) -> Int {
  claim result == surcharge(design, in_play, seat, counter)

  var total = 0
  for at, held in in_play {
    invariant total == surcharge(design, in_play[..at], seat, counter)

    changes = design.cards[held.card].cost_changes
    for index, change in changes {
      invariant total
        == surcharge(design, in_play[..at], seat, counter)
          + surcharge_of(changes[..index], held.owner == seat, counter)

      if change.counter == counter and events.fits(change.who, held.owner, seat) {
        total += change.plus
      }
    }
  }

  total
}

pub fn of(design: Design, id: CardId, changes: [Int]) -> Price {
  card = design.cards[id]
  counters = List.filled_by(design.counters.size, at => {
    cost =
      card.cost.sum(it => if it.counter == design.counters[at].name { Int(it.amount) } else { 0 })
    Size(max(cost + changes[at], 0))
  })

  Price { counters, discards: card.discard_cost }
}

// Remembers each player's prices in one design, for as long as the same cards are in play. One
// answer can skip thousands of prompts, and working them out for each would take seconds.
pub type PriceList { in_play: List<InPlay> = [], by_seat: Map<Seat, List<Price>> = Map() }

pub fn PriceList.new() -> PriceList { PriceList {} }

// Works out this player's prices, unless they're already known.
pub fn PriceList.update(edit self, design: Design, in_play: [InPlay], seat: Seat) {
  proved require @is_for(design)
  claim @is_for(design) and are_right(@for_seat(seat), design, in_play, seat)

  if @in_play != in_play { self = PriceList { in_play: copy in_play } }
  if @by_seat.has(seat) { return }

  changes = changes_for(design, in_play, seat)
  @by_seat[seat] = List.filled_by(design.cards.size, id => of(design, id, changes))
}

// This player's price for each of the design's cards.
pub fn PriceList.for_seat(self, seat: Seat) -> [Price] {
  @by_seat.get(seat) else panic("a player's prices are updated before they're read")
}

// `held` is the player's counters, and `other_cards` is the rest of their hand.
pub fn Price.is_payable(self, design: Design, held: [Int], other_cards: Int) -> Bool {
  claim result == @is_within(design, held, other_cards)

  for at, amount in @counters {
    if amount == 0 { continue }
    if held[at] < amount or design.counters[at].ends_game(held[at] - amount) { return false }
  }

  @discards <= other_cards
}
