test "cards are drawn from the top, until the deck runs out" {
  var piles = Piles([[7, 8, 7], [9]])
  expect piles.draw(0, 2) == 2 and piles.hand(0) == [7, 8]
  expect piles.draw(0, 2) == 1 and piles.draw(0, 1) == 0

  piles.remove(0, 7)
  expect piles.hand(0) == [8, 7]
  expect piles.sizes() == [Sizes { deck: 0, hand: 2 }, Sizes { deck: 1, hand: 0 }]
}
