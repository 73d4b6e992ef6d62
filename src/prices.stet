// What a card costs a player, and whether they can pay it.
import ./design { CardId, Design }

// `counters` is in the order of `Design.counters`.
pub data Price { counters: List<Size>, discards: Size }

pub fn of(rules: Design, id: CardId) -> Price {
  card = rules.cards[id]
  counters = rules.counters.map(counter => {
    Size(card.cost.first_where(it => it.counter == counter.name)?.amount else 0)
  })

  Price { counters, discards: card.discard_cost }
}

// `held` is the player's counters, and `other_cards` is the rest of their hand.
pub fn Price.is_payable(self, rules: Design, held: [Int], other_cards: Int) -> Bool {
  for at, amount in @counters {
    if amount == 0 { continue }
    if held[at] < amount or rules.counters[at].ends_game(held[at] - amount) { return false }
  }

  @discards <= other_cards
}
