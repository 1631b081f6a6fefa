// Picking a hunch, and what it says about the card in hand. None of this sees the true tastes.
import ./food { Mix, Tastes }
import ./round { Move, Round }
import ./stacks { Side }

// Clicking a dot makes it the hunch, and clicking it again clears it.
pub fn move_for_dot(round: Round, dot: Tastes) -> Move {
  if round.hunch == dot { :clear_hunch } else { :choose_hunch(dot) }
}

spec fn comes_before(first: Tastes, second: Tastes) -> Bool {
  (first.hay, first.carrots, first.thistles) < (second.hay, second.carrots, second.thistles)
}

// A taste has fewer than ten values, so each food can have a digit.
fn rank(tastes: Tastes) -> Int { 100 * tastes.hay + 10 * tastes.carrots + tastes.thistles }

pub fn first_solid_dot(round: Round) -> Tastes {
  claim round.solid_dots().has(result)
  claim every other in round.solid_dots() { not comes_before(other, result) }

  round.solid_dots().min_by(rank) else panic("the true tastes are always a solid dot")
}

// The solid dot that follows the hunch, by hay, then carrots, then thistles, going round.
pub fn next_hunch(round: Round) -> Tastes {
  claim round.solid_dots().has(result)
  claim if round.hunch is some(hunch)
      and round.solid_dots().any(other => comes_before(hunch, other)) {
    comes_before(hunch, result) and every other in round.solid_dots() {
      not (comes_before(hunch, other) and comes_before(other, result))
    }
  } else {
    result == first_solid_dot(round)
  }

  hunch = round.hunch else return first_solid_dot(round)
  later = round.solid_dots().filter(tastes => rank(tastes) > rank(hunch))
  later.min_by(rank) else first_solid_dot(round)
}

// What would happen to the stacks, and to a donkey whose tastes were the hunch.
pub data Outlook { apart: Int, walks: Bool }

pub fn outlook(round: Round, hunch: Tastes, card: Mix, side: Side) -> Outlook {
  claim {
    other_side: Side = if side == :left { :right } else { :left }
    chosen = hunch.worth(round.stacks.on(side)) + hunch.worth(card)
    result.apart == (chosen - hunch.worth(round.stacks.on(other_side))).abs()
  }

  claim result.walks == (result.apart > round.patience)

  stacks = round.stacks.adding(card, side)
  Outlook { apart: stacks.apart(hunch), walks: not stacks.are_balanced(hunch, round.patience) }
}
