fn bank_one_card(edit fair: Fair) {
  for move in [Move.draw, Move.place(:left), Move.bank] { fair.play(:move(move)) }
}

test "a first card is always safe, and the five stakes add up" (number: FairNumber) {
  var fair = Fair(number)
  for donkey in Donkey.all {
    expect fair.donkey == donkey and not fair.is_over()
    expect fair.finished_round(donkey) is none
    bank_one_card(edit fair)
    fair.play(:next_donkey)
    expect fair.finished_round(donkey)?.pot == 2 * donkey.stake
  }

  expect fair.is_over() and fair.purse() == 2 + 4 + 6 + 10 + 16
}

test "a donkey can't be skipped" {
  var fair = Fair(1)
  fair.play(:next_donkey)
  expect fair == Fair(1)
}

test "a pot isn't in the purse until it's banked" {
  var fair = Fair(1)
  fair.play(:move(:draw))
  fair.play(:move(:place(:left)))
  expect fair.round.pot == 2 and fair.purse() == 0
}

test "the deal depends on the fair's number" {
  expect Fair(1).round == Fair(1).round and Fair(1).round != Fair(2).round
}
