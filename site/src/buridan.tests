import ./donkeys { Donkey }
import ./fair { FairNumber, deal_round }
import ./food { Tastes }

pub fn first_winnings(number: FairNumber) -> Int { play(deal_round(number, :clover)).winnings() }

test "he plays fair 1 as a separate model of him did" {
  rounds = Donkey.all.map(donkey => play(deal_round(1, donkey)))
  expect rounds.map(round => round.pot) == [28, 72, 0, 140, 0]
  expect rounds.map(round => round.turns.size) == [7, 8, 4, 7, 3]
  expect rounds.map(round => round.call) == [none, some(:right), none, some(:right), none]
  expect rounds.map(round => round.winnings()) == [28, 144, 0, 280, 0]
  expect rounds[0].solid_dots().size == 3
}

test "in fair 4 he calls the wrong one of Clover's last two dots" {
  round = play(deal_round(4, :clover))
  expect round.revealed_tastes() == Tastes { hay: -1, carrots: 1, thistles: 0 }
  expect round.hunch == Tastes { hay: -2, carrots: 2, thistles: 0 }
  expect round.pot == 55 and round.call == :wrong and round.winnings() == 28
}

test "he stops by calling the first dot if one or two are left, and else by banking" (
  number: FairNumber,
  donkey: Donkey,
) {
  round = play(deal_round(number, donkey))
  dots = round.solid_dots().sorted_by(tastes => (tastes.hay, tastes.carrots, tastes.thistles))
  if round.phase == :banked and dots.size <= 2 {
    expect round.call is not none and round.hunch == dots[0]
  } else {
    expect round.call is none and round.hunch is none
  }
}

test "he always finishes a round" (number: FairNumber, donkey: Donkey) {
  expect play(deal_round(number, donkey)).is_over()
}
