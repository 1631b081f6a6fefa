const tastes = Tastes { hay: 1, carrots: 3, thistles: -2 }

test "the ears lean toward the better stack, and away from a food that's disliked" {
  expect Stacks {}.ears(tastes) == :level
  expect Stacks {}.adding(Mix { hay: 1 }, :left).ears(tastes) == :left
  expect Stacks {}.adding(Mix { hay: 1 }, :right).ears(tastes) == :right
  expect Stacks {}.adding(Mix { thistles: 1 }, :left).ears(tastes) == :right
  expect Stacks { left: Mix { hay: 3 }, right: Mix { carrots: 1 } }.ears(tastes) == :level
}

test "a difference that equals the patience is balanced, and one more isn't" (side: Side) {
  expect Stacks {}.adding(Mix { hay: 4 }, side).are_balanced(tastes, 4)
  expect not Stacks {}.adding(Mix { hay: 5 }, side).are_balanced(tastes, 4)
}
