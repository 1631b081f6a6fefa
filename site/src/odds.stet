// The odds that the donkey stays. They come from the notebook, and never from the true tastes.
import ./cards { card_sizes, cards_of_size }
import ./food { Mix, Tastes }
import ./hunch { outlook }
import ./round { Move, Round }
import ./stacks { Patience, Side, Stacks }

pub data Odds { stays: Size, out_of: Size } where stays <= out_of and out_of > 0

// This is the nearest percentage, except that a small chance is never rounded away.
pub fn Odds.percent(self) -> Int {
  claim (result == 100) == (@stays == @out_of)
  claim (result == 0) == (@stays == 0)
  claim (result * @out_of - 100 * @stays).abs() < @out_of

  if @stays == 0 { return 0 }
  if @stays == @out_of { return 100 }
  ((100 * Int(@stays) + @out_of / 2) / @out_of).clamp(1, 99)
}

pub fn odds_for(round: Round, card: Mix, side: Side) -> Odds {
  // Each suspect counts once, and counts as staying if this card would leave it within its
  // patience.
  claim result.out_of == round.suspects().size
  claim result.stays == round.suspects().count(tastes => would_stay(round, card, side, tastes))

  suspects = round.suspects()
  stays = count_staying(suspects, round.stacks.adding(card, side), round.patience)
  Odds { stays, out_of: suspects.size }
}

spec fn would_stay(round: Round, card: Mix, side: Side, tastes: Tastes) -> Bool {
  left = tastes.worth(round.stacks.left) + if side == :left { tastes.worth(card) } else { 0 }
  right = tastes.worth(round.stacks.right) + if side == :right { tastes.worth(card) } else { 0 }
  (left - right).abs() <= round.patience
}

// What a peek showed, or would have shown, while this turn's card was in hand.
pub fn past_odds(round: Round, index: Size, side: Side) -> Odds {
  require index < round.turns.size

  notebook = round.notebook.as_of(index)
  stacks = notebook.sightings.last()?.stacks else Stacks {}
  suspects = notebook.suspects(round.patience)
  stays = count_staying(suspects, stacks.adding(round.turns[index].card, side), round.patience)
  Odds { stays, out_of: suspects.size }
}

// The odds of getting through the next card, for someone who puts it on its safer side.
pub fn odds_for_next_card(round: Round) -> Odds? {
  size = try card_sizes.get(round.turns.size)
  forecast(cards_of_size(size), round.stacks, round.suspects(), round.patience)
}

fn forecast(cards: [Mix], stacks: Stacks, suspects: [Tastes], patience: Patience) -> Odds {
  stays = cards.sum(
    card => max(
      count_staying(suspects, stacks.adding(card, :left), patience),
      count_staying(suspects, stacks.adding(card, :right), patience),
    )
  )
  Odds { stays, out_of: cards.size * suspects.size }
}

fn count_staying(suspects: [Tastes], stacks: Stacks, patience: Patience) -> Size {
  suspects.count(tastes => stacks.are_balanced(tastes, patience))
}

// If the odds are the same, this is the side that the ears lean away from.
pub fn safer_side(round: Round, card: Mix) -> Side {
  claim every side: Side {
    odds_for(round, card, result).stays >= odds_for(round, card, side).stays
  }

  left = odds_for(round, card, :left).stays
  right = odds_for(round, card, :right).stays
  if right > left or (right == left and round.ears() == :left) { :right } else { :left }
}

// Nobody who's shown 100% loses the pot, and nobody who's shown 0% keeps it.
pub proof fn certain_odds_come_true(before: Round, side: Side) {
  claim if before.card_in_hand() is some(card) {
    if would_walk(before, side) returns walked {
      percent = odds_for(before, card, side).percent()
      if walked { percent < 100 } else { percent > 0 }
    }
  }
}

// Whether the later round has gone on from the earlier one, in which this card was in hand.
pub spec fn has_placed(later: Round, earlier: Round, card: Mix) -> Bool {
  earlier.card_in_hand() == card
    and later.turns.get(earlier.turns.size)?.card == card
    and earlier.notebook.sightings.is_prefix_of(later.notebook.sightings)
    and later.patience == earlier.patience
}

// A placed card has the odds that a peek gave or would have given, however far the round has gone.
pub proof fn past_odds_are_the_peeks(earlier: Round, later: Round, card: Mix, side: Side) {
  require has_placed(later, earlier, card)
  claim if odds_for(earlier, card, side) returns peek
      and past_odds(later, earlier.turns.size, side) returns past {
    past == peek
  }

  then = later.notebook.as_of(earlier.turns.size)
  same_dots_count_alike(
    then.suspects(later.patience),
    earlier.suspects(),
    earlier.stacks.adding(card, side),
    later.patience,
  )
}

proof fn same_dots_count_alike(
  first: [Tastes],
  second: [Tastes],
  stacks: Stacks,
  patience: Patience,
) {
  require first.all_distinct(tastes => tastes), second.all_distinct(tastes => tastes)
  require every tastes: Tastes { first.has(tastes) == second.has(tastes) }
  claim first.size == second.size
  claim count_staying(first, stacks, patience) == count_staying(second, stacks, patience)

  pigeonhole(first, tastes => tastes, second)
  pigeonhole(second, tastes => tastes, first)
  first_staying = first.filter(tastes => stacks.are_balanced(tastes, patience))
  second_staying = second.filter(tastes => stacks.are_balanced(tastes, patience))
  pigeonhole(first_staying, tastes => tastes, second_staying)
  pigeonhole(second_staying, tastes => tastes, first_staying)
}

// A card counts as placed from the move that places it, and after any further move.
pub proof fn a_placed_card_stays_placed(earlier: Round, later: Round, card: Mix, move: Move) {
  claim if earlier.card_in_hand() == card
      and move is :place(_)
      and played(earlier, move) returns next {
    has_placed(next, earlier, card)
  }

  claim if has_placed(later, earlier, card) and played(later, move) returns next {
    has_placed(next, earlier, card)
  }
}

// A hunch that's right says "walks" for just the sides on which the donkey does.
pub proof fn a_right_hunch_comes_true(before: Round, side: Side) {
  claim if before.card_in_hand() is some(card) and before.hunch is some(hunch) {
    if before.has_right_hunch() and would_walk(before, side) returns walked {
      outlook(before, hunch, card, side).walks == walked
    }
  }
}

fn would_walk(take round: Round, side: Side) -> Bool {
  round.play(:place(side))
  round.phase == :walked
}

fn played(take round: Round, move: Move) -> Round {
  round.play(move)
  round
}
