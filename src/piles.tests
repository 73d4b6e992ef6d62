test "cards are drawn from the top, until the deck runs out" {
  var piles = Piles([[7, 8, 7], [9]])
  piles.draw(0, 2)
  expect piles.hand(0) == [7, 8]
  piles.draw(0, 2)
  expect piles.hand(0) == [7, 8, 7]

  piles.remove(0, 7)
  expect piles.hand(0) == [8, 7]
  expect piles.sizes() == [Sizes { deck: 0, hand: 2 }, Sizes { deck: 1, hand: 0 }]
}
