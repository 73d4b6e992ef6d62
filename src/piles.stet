// The hidden cards, which are each player's deck and hand. No function shows a deck, and only
// `hand` shows a card that hasn't been played or discarded.
import server/store
import ./action { Seat }
import ./design { CardId }

data Pile { deck: List<CardId>, hand: List<CardId> = [] }

pub type Piles { piles: List<Pile> }
  claim every method { @follows(old self) }

pub Piles is store.Row

// Cards have only gone from decks to hands, and out of hands, so a player's cards can't have
// changed unless their numbers have. The check for repeats relies on that (watch.stet).
pub spec fn Piles.follows(self, earlier: Piles) -> Bool {
  @piles.size == earlier.piles.size and every seat, now in @piles {
    was = earlier.piles[seat]
    now.deck.size <= was.deck.size
      and now.deck.size + now.hand.size <= was.deck.size + was.hand.size
      and (now == was or now.deck.size != was.deck.size or now.hand.size != was.hand.size)
  }
}

// So it holds across any number of answers, and equal sizes then mean the very same cards.
pub proof fn sizes_stand_for_cards(first: Piles, second: Piles, third: Piles) {
  require second.follows(first), third.follows(second)
  claim third.follows(first)
  claim if third.sizes() == first.sizes() { third == first }
}

// All that's public about a player's hidden cards.
pub data Sizes { deck: Size, hand: Size }

pub fn Sizes.after_drawing(self, count: Size) -> Sizes {
  Sizes { deck: @deck - count, hand: @hand + count }
}

// Takes each player's deck, from the top down, and deals them `hand` cards from it.
pub fn Piles.new(decks: [List<CardId>], hand: Size = 0) -> Piles {
  piles = decks.map(deck => {
    dealt = min(hand, deck.size)
    Pile { deck: copy deck[dealt..], hand: copy deck[..dealt] }
  })

  Piles { piles }
}

pub fn Piles.sizes(self) -> List<Sizes> {
  @piles.map(pile => Sizes { deck: pile.deck.size, hand: pile.hand.size })
}

pub fn Piles.hand(self, seat: Seat) -> [CardId] { @piles[seat].hand }

// Draws fewer than `wanted` if the deck runs out.
pub fn Piles.draw(edit self, seat: Seat, wanted: Size) {
  edit pile = @piles[seat]
  count = min(wanted, pile.deck.size)
  pile.hand.extend(pile.deck[..count])
  pile.deck.remove_range(0, count)
}

// Makes the draws that leave each deck with the size that it has in `wanted`.
pub fn Piles.draw_down_to(edit self, wanted: [Sizes]) {
  require wanted.size == @piles.size
  claim are_drawn_down((old self).sizes(), wanted, @sizes())

  for seat, sizes in wanted {
    invariant every at, pile in @piles {
      if at < seat {
        pile.deck.size == wanted[at].deck
          and pile.deck.size + pile.hand.size
            == (old @piles)[at].deck.size + (old @piles)[at].hand.size
      } else {
        pile == (old @piles)[at]
      }
    }

    @draw(seat, @piles[seat].deck.size - sizes.deck)
  }
}

pub spec fn are_drawn_down(before: [Sizes], wanted: [Sizes], after: [Sizes]) -> Bool {
  after.size == before.size and wanted.size == before.size and every seat, now in after {
    now.deck == wanted[seat].deck and now.deck + now.hand == before[seat].deck + before[seat].hand
  }
}

// Takes a card out of a hand, to put it face up on the table.
pub fn Piles.remove(edit self, seat: Seat, card: CardId) {
  claim are_one_less((old self).sizes(), seat, @sizes())

  edit hand = @piles[seat].hand
  _ = hand.remove(hand.find(card) else panic("a player is only offered cards that they hold"))
}

pub spec fn are_one_less(before: [Sizes], seat: Seat, after: [Sizes]) -> Bool {
  after.size == before.size and every at, now in after {
    now.deck == before[at].deck and now.hand == before[at].hand - if at == seat { 1 } else { 0 }
  }
}
