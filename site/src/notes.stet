// The note on each rung of the ladder, which tells as much of its card as the player may know.
import ./odds { past_odds }
import ./round { Round }

pub fn note(round: Round, index: Size) -> Text {
  // A card that hasn't been placed has no odds, so its note is never a free peek.
  claim if index >= round.turns.size {
    result == match round.revealed_card(index) {
      some(card) => "Card {index + 1}: {card.describe()}."
      none => "Card {index + 1}."
    }
  }

  card = round.revealed_card(index) else return "Card {index + 1}."
  food = "Card {index + 1}: {card.describe()}."
  turn = round.turns.get(index) else return food

  left = past_odds(round, index, :left).percent()
  right = past_odds(round, index, :right).percent()
  choice = "{food} Added {turn.side.name}. Odds were {left}% left, {right}% right."
  if known_apart(round, index) is some(apart) { "{choice} {apart} apart." } else { choice }
}

// How far apart a turn left the stacks' worth. That would give the tastes away, so until the round
// is over it's none unless every solid dot gives the same figure.
pub fn known_apart(round: Round, index: Size) -> Int? {
  require index < round.turns.size
  spec then = round.notebook.clues[index].stacks
  claim if result is some(apart) { apart == round.true_apart(then) }
  claim (result is not none)
    == (round.is_over()
      or every tastes in round.solid_dots() { then.apart(tastes) == round.true_apart(then) })

  stacks = round.notebook.clues[index].stacks
  if round.revealed_tastes() is some(tastes) { return stacks.apart(tastes) }
  figures = round.solid_dots().map(tastes => stacks.apart(tastes))
  if figures.all(apart => apart == figures[0]) { figures[0] } else { none }
}
