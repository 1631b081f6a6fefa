// The odds that the donkey stays. They come from the notebook, and never from the true tastes.
import ./cards { card_sizes, cards_of_size }
import ./food { Mix, Tastes }
import ./round { Round }
import ./stacks { Patience, Side, Stacks }

pub data Odds { stays: Size, out_of: Size } where stays <= out_of and out_of > 0

// This is the nearest percentage, except that a small chance is never rounded away.
pub fn Odds.percent(self) -> Int {
  claim (result == 100) == (@stays == @out_of)
  claim (result == 0) == (@stays == 0)
  claim (result * @out_of - 100 * @stays).abs() < @out_of

  if @stays == 0 { return 0 }
  if @stays == @out_of { return 100 }
  ((100 * Int(@stays) + @out_of / 2) / @out_of).clamp(1, 99)
}

pub fn odds_for(round: Round, card: Mix, side: Side) -> Odds {
  // Each solid dot counts once, and counts as staying if this card would leave it within its
  // patience.
  claim result.out_of == round.solid_dots().size
  claim result.stays == round.solid_dots().count(tastes => would_stay(round, card, side, tastes))

  solid_dots = round.solid_dots()
  stays = count_staying(solid_dots, round.stacks.adding(card, side), round.patience)
  Odds { stays, out_of: solid_dots.size }
}

spec fn would_stay(round: Round, card: Mix, side: Side, tastes: Tastes) -> Bool {
  left = tastes.worth(round.stacks.left) + if side == :left { tastes.worth(card) } else { 0 }
  right = tastes.worth(round.stacks.right) + if side == :right { tastes.worth(card) } else { 0 }
  (left - right).abs() <= round.patience
}

// What a peek showed, or would have shown, while this turn's card was in hand.
pub fn past_odds(round: Round, index: Size, side: Side) -> Odds {
  require index < round.turns.size

  notebook = round.notebook.as_of(index)
  stacks = notebook.clues.last()?.stacks else Stacks {}
  solid_dots = notebook.solid_dots(round.patience)
  stays = count_staying(solid_dots, stacks.adding(round.turns[index].card, side), round.patience)
  Odds { stays, out_of: solid_dots.size }
}

// The odds of getting through the next card, for someone who puts it on its safer side.
pub fn odds_for_next_card(round: Round) -> Odds? {
  size = try card_sizes.get(round.turns.size)
  forecast(cards_of_size(size), round.stacks, round.solid_dots(), round.patience)
}

fn forecast(cards: [Mix], stacks: Stacks, solid_dots: [Tastes], patience: Patience) -> Odds {
  stays = cards.sum(
    card => max(
      count_staying(solid_dots, stacks.adding(card, :left), patience),
      count_staying(solid_dots, stacks.adding(card, :right), patience),
    )
  )
  Odds { stays, out_of: cards.size * solid_dots.size }
}

fn count_staying(solid_dots: [Tastes], stacks: Stacks, patience: Patience) -> Size {
  solid_dots.count(tastes => stacks.are_balanced(tastes, patience))
}

// If the odds are the same, this is the side that the ears lean away from.
pub fn safer_side(round: Round, card: Mix) -> Side {
  claim every side: Side {
    odds_for(round, card, result).stays >= odds_for(round, card, side).stays
  }

  left = odds_for(round, card, :left).stays
  right = odds_for(round, card, :right).stays
  if right > left or (right == left and round.ears() == :left) { :right } else { :left }
}
