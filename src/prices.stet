// What a card costs a player, and whether they can pay it.
import ./design { CardId, Design }

// `counters` is in the order of `Design.counters`.
pub data Price { counters: List<Size> }

pub fn of(rules: Design, id: CardId) -> Price {
  card = rules.cards[id]
  counters = rules.counters.map(counter => {
    Size(card.cost.first_where(it => it.counter == counter.name)?.amount else 0)
  })

  Price { counters }
}

// `held` is the player's counters.
pub fn Price.is_payable(self, rules: Design, held: [Int]) -> Bool {
  for at, amount in @counters {
    if amount == 0 { continue }
    if held[at] < amount or rules.counters[at].ends_game(held[at] - amount) { return false }
  }

  true
}
