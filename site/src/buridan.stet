// The rival is Jean Buridan, the philosopher after whom the undecided donkey is named. He plays the
// same donkeys and cards, and knows only what a player would.
import ./donkeys { Donkey }
import ./fair { Fair, FairNumber, deal_round }
import ./hunch { first_solid_dot }
import ./odds { odds_for_next_card, safer_side }
import ./round { Move, Round }

// His whole fair. The rounds are private, since a finished one reveals its donkey's tastes and
// cards.
pub type Scorecard { rounds: List<Round> }
  claim @rounds.size == Donkey.all.size

pub fn Scorecard.new(number: FairNumber) -> Scorecard {
  claim every donkey: Donkey {
    result.rounds[Int(donkey)].continues(deal_round(number, donkey))
  }

  Scorecard { rounds: Donkey.all.map(donkey => play(deal_round(number, donkey))) }
}

pub fn Scorecard.revealed_in(self, fair: Fair) -> List<Round> {
  // His round with a donkey is revealed exactly when the player's own is over.
  claim every donkey: Donkey {
    (Int(donkey) < result.size) == (fair.finished_round(donkey) is not none)
  }

  claim result.is_prefix_of(@rounds)

  @rounds[..Int(fair.donkey) + if fair.round.is_over() { 1 } else { 0 }]
}

fn play(take round: Round) -> Round {
  // He makes no other move, even on a copy to see what would happen, and doesn't stop early.
  claim before Round.play(seen, move) { move == next_move(seen) }
  claim result.continues(old round) and not result.allows(next_move(result))

  loop {
    move = next_move(round)
    if not round.allows(move) { return round }
    round.play(move)
  }
}

// He peeks at every card, and so takes half pay.
pub fn next_move(round: Round) -> Move {
  // He calls in place of banking just when one or two solid dots are left, and calls the first.
  claim if result == :bank { round.solid_dots().size > 2 }
  claim if result == :call {
    round.solid_dots().size <= 2 and round.hunch == first_solid_dot(round)
  }

  if round.allows(:peek) { return :peek }
  if round.card_in_hand() is some(card) { return :place(safer_side(round, card)) }
  if round.allows(:draw) and is_worth_drawing(round) { return :draw }
  if round.solid_dots().size > 2 { return :bank }
  hunch = first_solid_dot(round)
  if round.hunch == hunch { :call } else { :choose_hunch(hunch) }
}

// Whether one more card would leave him with more, on average, than banking now.
fn is_worth_drawing(round: Round) -> Bool {
  forecast = odds_for_next_card(round) else return false
  round.pot == 0 or forecast.stays * (round.pot + round.pay() / 2) > forecast.out_of * round.pot
}
