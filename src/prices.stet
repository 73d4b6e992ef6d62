// What a card costs a player, and whether they can pay it.
import ./action { InPlay, Seat }
import ./design { CardId, Design }
import ./events

// `counters` is in the order of `Design.counters`.
pub data Price { counters: List<Size>, discards: Size }

// What the cards in play add to this player's prices, in each counter. It's the same for all of
// their cards, so a prompt works it out once.
pub fn changes_for(rules: Design, in_play: [InPlay], seat: Seat) -> List<Int> {
  rules.counters.map(counter => {
    var total = 0
    for held in in_play {
      for change in rules.cards[held.card].cost_changes {
        if change.counter == counter.name and events.fits(change.who, held.owner, seat) {
          total += change.plus
        }
      }
    }

    total
  })
}

pub fn of(rules: Design, id: CardId, changes: [Int]) -> Price {
  card = rules.cards[id]
  counters = List.filled_by(rules.counters.size, at => {
    cost = card.cost.first_where(it => it.counter == rules.counters[at].name)?.amount else 0
    Size(max(cost + changes[at], 0))
  })

  Price { counters, discards: card.discard_cost }
}

// `held` is the player's counters, and `other_cards` is the rest of their hand.
pub fn Price.is_payable(self, rules: Design, held: [Int], other_cards: Int) -> Bool {
  for at, amount in @counters {
    if amount == 0 { continue }
    if held[at] < amount or rules.counters[at].ends_game(held[at] - amount) { return false }
  }

  @discards <= other_cards
}
