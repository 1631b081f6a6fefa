test "every mixture of a size is listed once" {
  size = each(card_sizes)
  cards = cards_of_size(size)
  expect cards.size == (Int(size) + 1) * (Int(size) + 2) / 2
  expect Set.of(cards).size == cards.size
  expect cards.all(card => card.hay + card.carrots + card.thistles == size)
}

test "a deck's cards grow from one piece to eight" (seed: Int) {
  var rng = random.new(seed)
  sizes = deal_deck(edit rng).map(card => card.hay + card.carrots + card.thistles)
  expect sizes == [1, 2, 2, 3, 3, 4, 5, 6, 7, 8]
}
