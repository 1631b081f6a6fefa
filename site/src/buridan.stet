// The rival is Jean Buridan, the philosopher after whom the undecided donkey is named. He plays the
// same donkeys and cards, and knows only what a player would.
import ./odds { odds_for_next_card, safer_side }
import ./round { Round }

// He never guesses, so he peeks at every card and takes half pay.
pub fn play(take round: Round) -> Round {
  while round.allows(:draw) and is_worth_drawing(round) {
    round.play(:draw)
    round.play(:peek)
    card = round.card_in_hand() else panic("a card was just drawn")
    round.play(:place(safer_side(round, card)))
  }

  round.play(:bank)
  round
}

// Whether one more card would leave him with more, on average, than banking now.
fn is_worth_drawing(round: Round) -> Bool {
  forecast = odds_for_next_card(round) else return false
  round.pot == 0 or forecast.stays * (round.pot + round.pay() / 2) > forecast.out_of * round.pot
}
