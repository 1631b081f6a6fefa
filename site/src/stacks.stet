// The two stacks, and how a donkey judges between them.
import json { Json }
import ./food { Mix, Tastes, is_sum }

pub type Side = left | right
pub Side is Json

pub type Ears = left | level | right

// The largest difference between the stacks that a donkey will put up with.
pub type Patience = Int where it >= 0

pub data Stacks { left: Mix = Mix {}, right: Mix = Mix {} }

pub fn Stacks.on(self, side: Side) -> Mix {
  match side {
    :left => @left
    :right => @right
  }
}

pub fn Stacks.adding(self, card: Mix, side: Side) -> Stacks {
  // The chosen stack gains just what's on the card, and the other is left alone.
  claim match side {
    :left => is_sum(result.left, @left, card) and result.right == @right
    :right => is_sum(result.right, @right, card) and result.left == @left
  }

  // So a card tips every donkey toward its side, by what it's worth to that donkey.
  claim every tastes: Tastes {
    tip = result.difference(tastes) - @difference(tastes)
    tastes.worth(card) == if side == :right { tip } else { -tip }
  }

  match side {
    :left => Stacks { ..self, left: @left.plus(card) }
    :right => Stacks { ..self, right: @right.plus(card) }
  }
}

// How much better the right stack seems than the left. It's negative if the left seems better.
pub fn Stacks.difference(self, tastes: Tastes) -> Int { tastes.worth(@right) - tastes.worth(@left) }

// How far apart the stacks' worth is, whichever seems better.
pub fn Stacks.apart(self, tastes: Tastes) -> Int {
  claim result == (tastes.worth(@left) - tastes.worth(@right)).abs()

  @difference(tastes).abs()
}

pub fn Stacks.ears(self, tastes: Tastes) -> Ears {
  claim (result == :left) == (tastes.worth(@left) > tastes.worth(@right))
  claim (result == :right) == (tastes.worth(@right) > tastes.worth(@left))

  difference = @difference(tastes)
  if difference < 0 { :left } else if difference > 0 { :right } else { :level }
}

pub fn Stacks.are_balanced(self, tastes: Tastes, patience: Patience) -> Bool {
  claim result == (-patience <= tastes.worth(@left) - tastes.worth(@right) <= patience)

  @apart(tastes) <= patience
}

// The stacks without the food that they have in common, which makes no difference to any donkey.
pub fn Stacks.simplified(self) -> Stacks {
  claim every tastes: Tastes { result.difference(tastes) == @difference(tastes) }

  Stacks { left: @left.beyond(@right), right: @right.beyond(@left) }
}
