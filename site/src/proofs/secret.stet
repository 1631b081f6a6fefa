// Proofs that a round keeps its secret. Each compares two rounds that may have different tastes and
// undrawn cards, so whatever is the same for both can't give those away.
import ../buridan
import ../donkeys { Donkey }
import ../food { Mix, Tastes }
import ../hunch { move_for_dot, next_hunch, outlook }
import ../odds { odds_for, odds_for_next_card, safer_side }
import ../round { Move, Round, Stake }
import ../stacks { Patience, Side }
import ../notes { note }
import ../tunes { tune_for }
import ../words

pub proof fn rounds_start_alike(
  tastes: (Tastes, Tastes),
  decks: (List<Mix>, List<Mix>),
  patience: Patience,
  stake: Stake,
) {
  require decks.0.size == decks.1.size
  claim Round(tastes.0, decks.0, patience, stake)
    .looks_like(Round(tastes.1, decks.1, patience, stake))
}

// A move tells the player nothing but the card that's drawn, the ears, whether the donkey walks,
// and whether a call is right, which ends the round.
pub proof fn rounds_stay_alike(first: Round, second: Round, move: Move) {
  require first.looks_like(second)

  claim if first.after(move) returns one and second.after(move) returns other {
    if one.card_in_hand() == other.card_in_hand()
        and one.ears() == other.ears()
        and (one.phase == :walked) == (other.phase == :walked)
        and (one.call == :right) == (other.call == :right) {
      one.looks_like(other)
    }
  }
}

pub proof fn rounds_answer_alike(first: Round, second: Round) {
  require first.looks_like(second)
  claim first.ears() == second.ears() and first.solid_dots() == second.solid_dots()
  claim first.pay() == second.pay()
  claim every move: Move { first.allows(move) == second.allows(move) }
  claim if not first.is_over() {
    first.revealed_tastes() == second.revealed_tastes()
      and first.forgone_card() == second.forgone_card()
  }
}

pub proof fn odds_are_alike(first: Round, second: Round, card: Mix) {
  require first.looks_like(second)
  claim every side: Side { odds_for(first, card, side) == odds_for(second, card, side) }
  claim safer_side(first, card) == safer_side(second, card)
}

pub proof fn forecasts_are_alike(first: Round, second: Round) {
  require first.looks_like(second)
  claim odds_for_next_card(first) == odds_for_next_card(second)
}

// The rounds have the same hunch, which may be right in one and wrong in the other.
pub proof fn hunches_are_alike(first: Round, second: Round, tastes: Tastes, card: Mix, side: Side) {
  require first.looks_like(second)
  claim next_hunch(first) == next_hunch(second)
  claim move_for_dot(first, tastes) == move_for_dot(second, tastes)
  claim outlook(first, tastes, card, side) == outlook(second, tastes, card, side)
  claim words.offer(first) == words.offer(second)
}

// Whatever the hunch, any other move but a call has the same effect, and leaves the same to be
// seen.
pub proof fn a_hunch_changes_nothing_else(first: Round, second: Round, move: Move, card: Mix) {
  require first.is_same_but_for_hunch(second)
  claim first.card_in_hand() == second.card_in_hand() and first.ears() == second.ears()
  claim first.solid_dots() == second.solid_dots() and first.winnings() == second.winnings()
  claim every side: Side { odds_for(first, card, side) == odds_for(second, card, side) }
  claim odds_for_next_card(first) == odds_for_next_card(second)
  claim if move != :call and first.after(move) returns one and second.after(move) returns other {
    one.is_same_but_for_hunch(other)
  }
}

pub proof fn notes_are_alike(first: Round, second: Round, index: Size) {
  require first.looks_like(second) and not first.is_over()
  claim note(first, index) == note(second, index)
}

// A call leaves the same notes as banking would have.
pub proof fn notes_ignore_hunches_and_calls(first: Round, second: Round, index: Size) {
  require first.is_same_but_for_hunch(second)
  claim note(first, index) == note(second, index)
  claim if first.allows(:call)
      and first.after(:call) returns called
      and second.after(:bank) returns banked {
    note(called, index) == note(banked, index)
  }
}

pub proof fn buridan_chooses_alike(first: Round, second: Round) {
  require first.looks_like(second)
  claim buridan.next_move(first) == buridan.next_move(second)
}

pub proof fn commentary_is_alike(first: Round, second: Round, donkey: Donkey, move: Move) {
  require first.looks_like(second)
  claim words.status(donkey, first) == words.status(donkey, second)
  claim identical(tune_for(move, first), tune_for(move, second))
}

pub proof fn announcements_are_alike(first: Round, second: Round) {
  require first.looks_like(second)
  claim words.announcement(first) == words.announcement(second)
}

// The rounds may have any odds at all, so nobody hears those without paying for a peek.
pub proof fn only_a_peek_announces_odds(first: Round, second: Round) {
  require first.card_in_hand() == second.card_in_hand()
  require not first.has_peeked and not second.has_peeked
  claim words.announcement(first) == words.announcement(second)
}
