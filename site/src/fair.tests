import ./food { Tastes }
import ./hunch { next_hunch }
import ./model
import ./round { true_tastes }

fn bank_one_card(edit fair: Fair) {
  for move in [Move.draw, Move.place(:left), Move.bank] { fair.play(:move(move)) }
}

// Random steps seldom get past the first donkey, so this chooses among those that are allowed.
pub fn steps_to_the_end(number: FairNumber, seed: Int) -> List<Step> {
  moves: List<Move> = [:draw, :peek, :place(:left), :place(:right), :bank, :clear_hunch, :call]
  var fair = Fair(number), rng = random.new(seed)
  while not fair.is_over() {
    steps = moves.map(move => Step.move(move))
      + [Step.move(:choose_hunch(next_hunch(fair.round))), Step.next_donkey]
    fair.play(rng.choice(steps.filter(step => fair.allows(step))) else panic("the fair is stuck"))
  }

  fair.steps
}

test "a first card is always safe, and the five stakes add up" (number: FairNumber) {
  var fair = Fair(number)
  for donkey in Donkey.all {
    expect fair.donkey == donkey and not fair.is_over()
    expect fair.finished_round(donkey) is none
    bank_one_card(edit fair)
    fair.play(:next_donkey)
    expect fair.finished_round(donkey)?.pot == 2 * donkey.stake
  }

  expect fair.is_over() and fair.purse() == 2 + 4 + 6 + 10 + 16
}

test "a donkey can't be skipped" {
  var fair = Fair(1)
  fair.play(:next_donkey)
  expect fair == Fair(1)
}

test "a fair catches up only with a record that starts with its own steps" {
  (draw, left, right) = (Step.move(:draw), Step.move(:place(:left)), Step.move(:place(:right)))
  var fair = Fair(1)
  fair.catch_up([draw, left])
  fair.catch_up([draw])
  fair.catch_up([draw, right, draw])
  expect fair.steps == [draw, left]
  fair.catch_up([draw, left, draw, right])
  expect fair.steps == [draw, left, draw, right]
}

test "a pot isn't in the purse until it's banked" {
  var fair = Fair(1)
  fair.play(:move(:draw))
  fair.play(:move(:place(:left)))
  expect fair.round.pot == 2 and fair.purse() == 0
}

test "the deal depends on the fair's number" {
  expect Fair(1).round == Fair(1).round and Fair(1).round != Fair(2).round
}

test "a dealt round matches a plain model" (number: FairNumber, donkey: Donkey, choices: u16) {
  var round = deal_round(number, donkey)
  while round.allows(:draw) {
    round.play(:draw)
    round.play(:place(if (choices >> round.turns.size) % 2 == 0 { :left } else { :right }))
  }

  round.play(:bank)
  truth = round.revealed_tastes() else panic("the round is over")
  actual = model.differences(round, truth)
  expect actual[..actual.size - 1].all(difference => difference.abs() <= donkey.patience)
  expect (round.phase == :walked) == (actual[actual.size - 1].abs() > donkey.patience)
  expect round.notebook.dots == model.dots(round)
}

test "a whole fair's hunches and purse match a plain model" (number: FairNumber, seed: Int) {
  var fair = Fair(number), hunch: Tastes? = none, purse = 0
  for step in steps_to_the_end(number, seed) {
    pot = fair.round.pot
    fair.play(step)
    match step {
      :move(:choose_hunch(tastes)) => hunch = tastes
      :move(:clear_hunch) | :next_donkey => hunch = none
      :move(:place(_)) if hunch is some(tastes) and not fair.round.is_over() => {
        if not model.is_solid(fair.round, tastes) { hunch = none }
      }
      :move(:bank) => purse += pot
      :move(:call) => purse += if hunch == true_tastes(fair.round) {
        2 * pot
      } else {
        pot.ceil_div(2)
      }
      else => {}
    }

    expect fair.round.hunch == hunch and fair.purse() == purse
  }
}
