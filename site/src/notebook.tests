import ./food { Mix }

const two_hay = Stacks { left: Mix { hay: 2 } }

test "each clue leaves the tastes that would have moved the ears that way" {
  var notebook = Notebook()
  expect notebook.dots.size == 216

  notebook.add_clue(Clue { stacks: two_hay, ears: :left, stayed: true })
  expect notebook.dots.size == 108
  expect notebook.dots.all(tastes => tastes.hay > 0)

  stacks = two_hay.adding(Mix { carrots: 1 }, :right)
  notebook.add_clue(Clue { stacks, ears: :level, stayed: true })
  expect notebook.dots.size == 6
  expect notebook.dots.all(tastes => tastes.hay == 1 and tastes.carrots == 2)
}

test "tastes that would have walked stay in the notebook, but aren't solid dots" {
  var notebook = Notebook()
  notebook.add_clue(Clue { stacks: two_hay, ears: :left, stayed: true })
  expect notebook.dots.count(tastes => tastes.hay == 3) == 36
  expect notebook.solid_dots(4).size == 72
  expect notebook.solid_dots(4).all(tastes => tastes.hay is 1 | 2)
}

test "once the donkey has walked, only tastes that would have walked are solid dots" {
  var notebook = Notebook()
  notebook.add_clue(Clue { stacks: two_hay, ears: :left, stayed: false })
  expect notebook.solid_dots(4).size == 36
  expect notebook.solid_dots(4).all(tastes => tastes.hay == 3)
}
