import ./donkeys { Donkey }
import ./fair { FairNumber, deal_round }

pub fn first_pot(number: FairNumber) -> Int { play(deal_round(number, :clover)).pot }

test "he plays fair 1 as a separate model of him did" {
  rounds = Donkey.all.map(donkey => play(deal_round(1, donkey)))
  expect rounds.map(round => round.pot) == [28, 72, 0, 140, 0]
  expect rounds.map(round => round.turns.size) == [7, 8, 4, 7, 3]
}

test "he always finishes a round" (number: FairNumber, donkey: Donkey) {
  expect play(deal_round(number, donkey)).is_over()
}
