// The cards that can be dealt. They grow through a round, so each is riskier than the last.
import random { Rng }
import ./food { Mix }

// How many pieces of food are on each card of a round, in order.
pub const card_sizes: List<u8> = [1, 2, 2, 3, 3, 4, 5, 6, 7, 8]

pub fn cards_of_size(size: u8) -> List<Mix> {
  var cards = List<Mix>()
  for hay in 0..=size {
    for carrots in 0..=size - hay {
      cards.push(Mix { hay, carrots, thistles: size - hay - carrots })
    }
  }

  cards
}

// Every mixture of the right size is equally likely, whatever came before. The odds rely on that.
pub fn deal_deck(edit rng: Rng) -> List<Mix> {
  card_sizes.map(size => rng.choice(cards_of_size(size)) else panic("every size has a card"))
}
