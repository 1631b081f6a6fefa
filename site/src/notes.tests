import random
import ./donkeys { Donkey }
import ./fair { FairNumber, deal_round }
import ./hunch { next_hunch }
import ./model
import ./odds { odds_for, safer_side }
import ./playing { sides_of }
import ./round { Move }

// playing.tests lists Clover's cards in fair 1.
fn clover_after(letters: Str, then: [Move] = []) -> Round {
  var round = deal_round(1, :clover)
  for side in sides_of(letters) {
    round.play(:draw)
    round.play(:place(side))
  }

  for move in then { round.play(move) }
  round
}

test "a card's food is left out until it's drawn or the round is over" {
  expect note(clover_after(""), 0) == "Card 1."
  expect note(clover_after("LLLL"), 4) == "Card 5."
  expect note(clover_after("LLLL", then: [:draw]), 5) == "Card 6."
  expect note(clover_after("LLLL", then: [:bank]), 5) == "Card 6: 1 carrot, 3 thistles."
}

test "the card in hand has just its food, so that its note isn't a free peek" {
  expect note(clover_after("LLL", then: [:draw]), 3) == "Card 4: 1 hay, 2 carrots."
  expect note(clover_after("LLL", then: [:draw, :peek]), 3) == "Card 4: 1 hay, 2 carrots."
}

test "how far apart is left out until the solid dots agree on it, or the round is over" {
  // The ears say that a carrot is worth -1 or -2.
  unsure = "Card 1: 1 carrot. Added left. Odds were 100% left, 100% right."
  expect note(clover_after("L"), 0) == unsure
  expect note(clover_after("L", then: [:bank]), 0) == "{unsure} 1 apart."

  // These four cards leave only -1, though hay and thistles are still open.
  expect note(clover_after("LRLL"), 0) == "{unsure} 1 apart."
}

test "the notes match a plain model after every move of a dealt round" (
  number: FairNumber,
  donkey: Donkey,
  seed: Int,
) {
  set_time_limit(120s)
  var round = deal_round(number, donkey), rng = random.new(seed), choices = List<Text>()
  while not round.is_over() {
    var moves: List<Move> = [
      :draw,
      :draw,
      :draw,
      :peek,
      :choose_hunch(next_hunch(round)),
      :clear_hunch,
    ]
    if rng.below(4) == 0 { moves.extend([:bank, :call, :place(:left), :place(:right)]) }
    if round.card_in_hand() is some(card) { moves.push(:place(safer_side(round, card))) }
    move = rng.choice(moves.filter(move => round.allows(move))) else continue
    if move is :place(side) and round.card_in_hand() is some(card) {
      (left, right) =
        (odds_for(round, card, :left).percent(), odds_for(round, card, :right).percent())
      choices.push(" Added {side.name}. Odds were {left}% left, {right}% right.")
    }

    round.play(move)
    for index, expected in model.notes(round, choices) { expect note(round, index) == expected }
  }
}
