// The cards that can be dealt. They grow through a round, so each is riskier than the last.
import random { Rng }
import ./food { Mix }

// How many pieces of food are on each card of a round, in order.
pub const card_sizes: List<u8> = [1, 2, 2, 3, 3, 4, 5, 6, 7, 8]

spec fn size_of(card: Mix) -> Int { card.hay + card.carrots + card.thistles }

pub fn cards_of_size(size: u8) -> List<Mix> {
  claim every card: Mix { result.has(card) == (size_of(card) == size) }
  claim result.all_distinct(card => card)

  var cards = List<Mix>()
  for hay in 0..=size {
    for carrots in 0..=size - hay {
      invariant every card: Mix {
        is_earlier = card.hay < hay or (card.hay == hay and card.carrots < carrots)
        cards.has(card) == (size_of(card) == size and is_earlier)
      }

      cards.push(Mix { hay, carrots, thistles: size - hay - carrots })
    }
  }

  cards
}

// Every mixture of the right size is equally likely, whatever came before. The odds rely on that.
pub fn deal_deck(edit rng: Rng) -> List<Mix> {
  card_sizes.map(size => rng.choice(cards_of_size(size)) else panic("every size has a card"))
}
