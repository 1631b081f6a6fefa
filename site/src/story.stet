// The note on each rung of the ladder, which tells its card's story as far as the player may know
// it.
import ./odds { past_odds }
import ./round { Round }

pub fn note(round: Round, index: Size) -> Text {
  // A card that hasn't been placed has no odds, so its note is never a free peek.
  claim if index >= round.turns.size {
    result == match round.revealed_card(index) {
      some(card) => "Card {index + 1}: {card.describe()}."
      none => "Card {index + 1}."
    }
  }

  card = round.revealed_card(index) else return "Card {index + 1}."
  food = "Card {index + 1}: {card.describe()}."
  turn = round.turns.get(index) else return food

  left = past_odds(round, index, :left).percent()
  right = past_odds(round, index, :right).percent()
  choice = "{food} Added {turn.side.name}. Odds were {left}% left, {right}% right."
  if known_gap(round, index) is some(gap) { "{choice} {gap} apart." } else { choice }
}

// How far apart a turn left the stacks' worth. That would give the tastes away, so until the round
// is over it's none unless every solid dot gives the same figure.
pub fn known_gap(round: Round, index: Size) -> Int? {
  require index < round.turns.size
  spec then = round.notebook.sightings[index].stacks
  claim if result is some(gap) { gap == round.true_gap(then) }
  claim (result is not none)
    == (round.is_over() or every tastes in round.solid_dots() {
      then.difference(tastes).abs() == round.true_gap(then)
    })

  stacks = round.notebook.sightings[index].stacks
  if round.revealed_tastes() is some(tastes) { return stacks.difference(tastes).abs() }
  gaps = round.solid_dots().map(tastes => stacks.difference(tastes).abs())
  if gaps.all(gap => gap == gaps[0]) { gaps[0] } else { none }
}
