expect Mix {}.describe() == "nothing"
expect Mix { hay: 2, carrots: 1, thistles: 3 }.describe() == "2 hay, 1 carrot, 3 thistles"
expect Mix { carrots: 2, thistles: 1 }.describe() == "2 carrots, 1 thistle"

test "mixtures add up food by food" {
  sum = Mix { hay: 1, carrots: 2, thistles: 3 }.plus(Mix { hay: 10, carrots: 20, thistles: 30 })
  expect sum == Mix { hay: 11, carrots: 22, thistles: 33 }
}

test "a food that's disliked takes away from a mixture's worth" {
  tastes = Tastes { hay: 1, carrots: 3, thistles: -2 }
  expect tastes.worth(Mix { hay: 100, carrots: 10, thistles: 1 }) == 128
}

test "each set of tastes is listed once" {
  expect all_tastes().size == 216
  expect Set.of(all_tastes()).size == 216
}
