test "a hand starts full, and its pile lasts however fast it's spent" (seed: Int) {
  var rng = random.new(seed)
  var hand = deal(edit rng, 9)
  expect hand.cards.size == 5
  for _ in 0..9 {
    hand.cards.clear()
    hand.draw(cards_per_round)
    expect hand.cards.size == 3
  }
}

test "cards that weren't spent are kept, up to the limit" {
  var hand = Hand { cards: [2, 2, 3, 4, 4], pile: [3, 3, 1] }
  hand.spend(2)
  hand.draw(cards_per_round)
  expect hand == Hand { cards: [1, 2, 3, 4, 4], pile: [3, 3] }
}
