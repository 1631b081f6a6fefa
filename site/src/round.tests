const tastes = Tastes { hay: 1, carrots: 3, thistles: -2 }

// Other files' tests can look at what the player can't.
pub fn true_tastes(round: Round) -> Tastes { round.tastes }

pub fn whole_deck(round: Round) -> List<Mix> { round.deck }

// The cards are worth 3, 1 and -1 to this donkey, whose patience is 4 and whose stake is 5.
fn sample() -> Round {
  Round(tastes, [Mix { carrots: 1 }, Mix { hay: 1 }, Mix { hay: 1, thistles: 1 }], 4, 5)
}

fn after(moves: [Move]) -> Round {
  var round = sample()
  for move in moves { round.play(move) }
  round
}

test "each balanced turn pays more than the one before" {
  round = after([:draw, :place(:left), :draw, :place(:left), :draw, :place(:left)])
  expect round.turns.map(turn => turn.coins) == [10, 20, 30]
  expect round.pot == 60
  expect not round.allows(:draw) and round.allows(:bank)
}

test "the donkey stays at its patience, and walks off with the pot at one more" {
  var round = after([:draw, :place(:left), :draw, :place(:left)])
  expect round.phase == :between_cards and round.pot == 30
  round.play(:draw)
  round.play(:place(:right))
  expect round.phase == :walked and round.pot == 0 and round.ears() == :left
  expect round.revealed_tastes() == tastes and round.forgone_card() is none
}

test "peeking, even twice, halves the pay of just the card in hand" {
  round = after([:draw, :peek, :peek, :place(:left), :peek, :draw, :place(:right)])
  expect round.turns.map(turn => turn.coins) == [5, 20]
}

test "the pot can't be banked while it's empty, or with a card in hand" {
  expect after([:bank]).phase == :between_cards
  expect after([:draw, :place(:left), :draw, :bank]).phase == :holding
}

test "drawing again doesn't change the card" {
  expect sample().card_in_hand() is none
  expect after([:draw, :draw]).card_in_hand() == Mix { carrots: 1 }
}

test "the tastes and the next card are secret until the pot is banked" {
  var round = after([:draw, :place(:left)])
  expect round.revealed_tastes() is none and round.forgone_card() is none
  round.play(:bank)
  expect round.revealed_tastes() == tastes and round.forgone_card() == Mix { hay: 1 }
  expect round.pot == 10
}
