// Proofs that what a peek or a right hunch says of a card is what the donkey then does.
import ../hunch { outlook }
import ../odds { odds_for }
import ../round { Round }
import ../stacks { Side }

// Nobody who's shown 100% loses the pot, and nobody who's shown 0% keeps it.
pub proof fn certain_odds_come_true(before: Round, side: Side) {
  claim if before.card_in_hand() is some(card) {
    if before.after(:place(side)) returns next {
      percent = odds_for(before, card, side).percent()
      if next.phase == :walked { percent < 100 } else { percent > 0 }
    }
  }
}

// A hunch that's right says "walks" for just the sides on which the donkey does.
pub proof fn a_right_hunch_comes_true(before: Round, side: Side) {
  claim if before.card_in_hand() is some(card) and before.hunch is some(hunch) {
    if before.has_right_hunch() and before.after(:place(side)) returns next {
      outlook(before, hunch, card, side).walks == (next.phase == :walked)
    }
  }
}
