// The proof that a placed card's note quotes the odds that a peek at it gave, or would have given.
import ../food { Mix, Tastes }
import ../odds { odds_for, past_odds }
import ../round { Move, Round }
import ../stacks { Patience, Side, Stacks }
import ../notes { note }

// Whether the later round has gone on from the earlier one, in which this card was in hand.
spec fn has_placed(later: Round, earlier: Round, card: Mix) -> Bool {
  earlier.card_in_hand() == card
    and later.turns.get(earlier.turns.size)?.card == card
    and earlier.notebook.clues.is_prefix_of(later.notebook.clues)
    and later.patience == earlier.patience
}

// A card counts as placed from the move that places it, and after any further move.
pub proof fn a_placed_card_stays_placed(earlier: Round, later: Round, card: Mix, move: Move) {
  claim if earlier.card_in_hand() == card
      and move is :place(_)
      and earlier.after(move) returns next {
    has_placed(next, earlier, card)
  }

  claim if has_placed(later, earlier, card) and later.after(move) returns next {
    has_placed(next, earlier, card)
  }
}

// The figures in a placed card's note are those that a peek at it gave, or would have given.
pub proof fn a_note_quotes_the_peek(earlier: Round, later: Round, card: Mix) {
  require has_placed(later, earlier, card)
  claim if odds_for(earlier, card, :left) returns left
      and odds_for(earlier, card, :right) returns right
      and note(later, earlier.turns.size) returns text {
    text.contains("Odds were {left.percent()}% left, {right.percent()}% right.")
  }

  past_odds_are_the_peeks(earlier, later, card, :left)
  past_odds_are_the_peeks(earlier, later, card, :right)
}

// A placed card has the odds that a peek gave or would have given, however far the round has gone.
pub proof fn past_odds_are_the_peeks(earlier: Round, later: Round, card: Mix, side: Side) {
  require has_placed(later, earlier, card)
  claim if odds_for(earlier, card, side) returns peek
      and past_odds(later, earlier.turns.size, side) returns past {
    past == peek
  }

  then = later.notebook.as_of(earlier.turns.size)
  same_dots_count_alike(
    then.solid_dots(later.patience),
    earlier.solid_dots(),
    earlier.stacks.adding(card, side),
    later.patience,
  )
}

proof fn same_dots_count_alike(
  first: [Tastes],
  second: [Tastes],
  stacks: Stacks,
  patience: Patience,
) {
  require first.all_distinct(tastes => tastes), second.all_distinct(tastes => tastes)
  require every tastes: Tastes { first.has(tastes) == second.has(tastes) }
  claim first.size == second.size
  claim first.count(tastes => stacks.are_balanced(tastes, patience))
    == second.count(tastes => stacks.are_balanced(tastes, patience))

  pigeonhole(first, tastes => tastes, second)
  pigeonhole(second, tastes => tastes, first)
  first_staying = first.filter(tastes => stacks.are_balanced(tastes, patience))
  second_staying = second.filter(tastes => stacks.are_balanced(tastes, patience))
  pigeonhole(first_staying, tastes => tastes, second_staying)
  pigeonhole(second_staying, tastes => tastes, first_staying)
}
