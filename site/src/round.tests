const tastes = Tastes { hay: 1, carrots: 3, thistles: -2 }

// Other files' tests can look at what the player can't.
pub fn true_tastes(round: Round) -> Tastes { round.tastes }

pub fn whole_deck(round: Round) -> List<Mix> { round.deck }

// The cards are worth 3, 1 and -1 to this donkey, whose patience is 4 and whose stake is 5.
fn sample() -> Round {
  Round(tastes, [Mix { carrots: 1 }, Mix { hay: 1 }, Mix { hay: 1, thistles: 1 }], 4, 5)
}

fn after(moves: [Move]) -> Round {
  var round = sample()
  for move in moves { round.play(move) }
  round
}

test "each balanced turn pays more than the one before" {
  round = after([:draw, :place(:left), :draw, :place(:left), :draw, :place(:left)])
  expect round.turns.map(turn => turn.coins) == [10, 20, 30]
  expect round.pot == 60
  expect not round.allows(:draw) and round.allows(:bank)
}

test "the donkey stays at its patience, and walks off with the pot at one more" {
  var round = after([:draw, :place(:left), :draw, :place(:left)])
  expect round.phase == :between_cards and round.pot == 30
  round.play(:draw)
  round.play(:place(:right))
  expect round.phase == :walked and round.pot == 0 and round.ears() == :left
  expect round.revealed_tastes() == tastes and round.forgone_card() is none
}

test "peeking, even twice, halves the pay of just the card in hand" {
  round = after([:draw, :peek, :peek, :place(:left), :peek, :draw, :place(:right)])
  expect round.turns.map(turn => turn.coins) == [5, 20]
}

test "the pot can't be banked while it's empty, or with a card in hand" {
  expect after([:bank]).phase == :between_cards
  expect after([:draw, :place(:left), :draw, :bank]).phase == :holding
}

test "drawing again doesn't change the card" {
  expect sample().card_in_hand() is none
  expect after([:draw, :draw]).card_in_hand() == Mix { carrots: 1 }
}

test "the tastes and the next card are secret until the pot is banked" {
  var round = after([:draw, :place(:left)])
  expect round.revealed_tastes() is none and round.forgone_card() is none
  round.play(:bank)
  expect round.revealed_tastes() == tastes and round.forgone_card() == Mix { hay: 1 }
  expect round.pot == 10
}

// This fits a carrot on the left, but would have walked once the hay had joined it.
const too_keen = Tastes { hay: 2, carrots: 3, thistles: 0 }

test "with a card in hand, a hunch can be chosen, but not changed or cleared" {
  expect after([:draw, :choose_hunch(too_keen)]).hunch == too_keen
  move = each(Move.choose_hunch(tastes), Move.clear_hunch)
  expect after([:choose_hunch(too_keen), :draw, move]).hunch == too_keen
  expect after([:choose_hunch(too_keen), move]).hunch != too_keen
}

test "a hunch that the donkey's staying rules out is cleared, which is told until the next move" {
  var round = after([:choose_hunch(too_keen), :draw, :place(:left)])
  expect round.hunch == too_keen and not round.has_just_lost_hunch
  for move in [Move.draw, :place(:left), :peek, :choose_hunch(too_keen), :clear_hunch] {
    round.play(move)
  }

  expect round.notebook.dots.has(too_keen) and round.hunch is none and round.has_just_lost_hunch
  round.play(each(Move.draw, Move.bank, Move.choose_hunch(tastes)))
  expect not round.has_just_lost_hunch
}

test "a walk leaves the hunch as it was, and then nothing changes it" {
  mild = Tastes { hay: 0, carrots: 1, thistles: 0 }
  var round =
    after([:choose_hunch(mild), :draw, :place(:left), :draw, :place(:left), :draw, :place(:right)])
  round.play(each(Move.choose_hunch(tastes), Move.clear_hunch))
  expect round.phase == :walked and round.hunch == mild and not round.has_just_lost_hunch
}

test "a call banks double if all three tastes are right, and otherwise half, rounded up" {
  (hunch, winnings) = each(
    (tastes, 10),
    (Tastes { ..tastes, hay: 0 }, 3),
    (Tastes { ..tastes, carrots: 2 }, 3),
    (Tastes { ..tastes, thistles: -1 }, 3),
  )
  opening: List<Move> = [:draw, :peek, :place(:left), :choose_hunch(hunch)]
  called = after(opening + [Move.call, :call, :bank])
  expect called.is_over() and called.pot == 5 and called.winnings() == winnings
  expect after(opening + [Move.bank, :call]).winnings() == 5
}

test "a call needs a hunch, a pot, and no card in hand" {
  expect not after([:draw, :place(:left)]).allows(:call)
  expect not after([:choose_hunch(tastes)]).allows(:call)
  expect not after([:choose_hunch(tastes), :draw, :place(:left), :draw]).allows(:call)
  expect after([:choose_hunch(tastes), :draw, :place(:left)]).allows(:call)
}
