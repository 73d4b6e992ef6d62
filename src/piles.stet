// The hidden cards, which are each player's deck and hand. No function shows a deck, and only
// `hand` shows a card that hasn't been played or discarded.
import server/store
import ./action { Seat }
import ./design { CardId }

data Pile { deck: List<CardId>, hand: List<CardId> = [] }

pub type Piles { piles: List<Pile> }
pub Piles is store.Row

// All that's public about a player's hidden cards.
pub data Sizes { deck: Size, hand: Size }

pub fn Sizes.after_drawing(self, count: Size) -> Sizes {
  Sizes { deck: @deck - count, hand: @hand + count }
}

// Takes each player's deck, from the top down.
pub fn Piles.new(decks: [List<CardId>]) -> Piles {
  Piles { piles: decks.map(deck => Pile { deck }) }
}

pub fn Piles.sizes(self) -> List<Sizes> {
  @piles.map(pile => Sizes { deck: pile.deck.size, hand: pile.hand.size })
}

pub fn Piles.hand(self, seat: Seat) -> [CardId] { @piles[seat].hand }

// Draws fewer than `wanted` if the deck runs out.
pub fn Piles.draw(edit self, seat: Seat, wanted: Size) {
  edit pile = @piles[seat]
  count = min(wanted, pile.deck.size)
  pile.hand.extend(pile.deck[..count])
  pile.deck.remove_range(0, count)
}

// Makes the draws that leave each deck with the size that it has in `wanted`.
pub fn Piles.draw_down_to(edit self, wanted: [Sizes]) {
  for seat, sizes in wanted { @draw(seat, @piles[seat].deck.size - sizes.deck) }
}

// Takes a card out of a hand, to put it face up on the table.
pub fn Piles.remove(edit self, seat: Seat, card: CardId) {
  edit hand = @piles[seat].hand
  _ = hand.remove(hand.find(card) else panic("a player is only offered cards that they hold"))
}
