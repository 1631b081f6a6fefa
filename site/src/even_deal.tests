// The odds are right only if every set of tastes and every card is equally likely, whatever else
// has been dealt. These tests measure that on fixed fairs, so they never fail by chance.
import ./cards { card_sizes, cards_of_size }
import ./donkeys { Donkey }
import ./fair { deal_round, fair_count }
import ./food { Food, all_tastes, taste_scale }
import ./round { Round, true_tastes, whole_deck }

const every_taste = all_tastes()
const possible_cards = card_sizes.map(cards_of_size)

// One thing that's left to chance, such as the third card, and how it fell in each round.
data Chance { ways: Int, outcomes: List<Int> }

// The fairs are spread over the whole range of numbers.
fn sample_rounds(donkey: Donkey) -> List<Round> {
  count = 20_000
  List.filled_by(count, index => deal_round(1 + index * (fair_count / count), donkey))
}

fn chance_of<T: Equal>(possible: [T], dealt: [T]) -> Chance {
  outcomes = dealt.map(value => possible.find(value) else panic("that should never be dealt"))
  Chance { ways: possible.size, outcomes }
}

// The three tastes, and then the ten cards.
fn chances_in(rounds: [Round]) -> List<Chance> {
  var chances = Food.all.map(food => {
    chance_of(taste_scale, rounds.map(round => true_tastes(round).for_food(food)))
  })

  decks = rounds.map(whole_deck)
  for index, cards in possible_cards {
    chances.push(chance_of(cards, decks.map(deck => deck[index])))
  }

  chances
}

fn together(first: Chance, second: Chance) -> Chance {
  outcomes = List.filled_by(
    first.outcomes.size,
    index => first.outcomes[index] * second.ways + second.outcomes[index],
  )
  Chance { ways: first.ways * second.ways, outcomes }
}

// This is Pearson's chi-squared test, which here allows five standard deviations.
fn is_even(chance: Chance) -> Bool {
  var counts = List.filled(chance.ways, 0.0)
  for outcome in chance.outcomes { counts[outcome] += 1.0 }
  expected = F64(chance.outcomes.size) / F64(chance.ways)
  chi_squared = counts.sum(count => (count - expected) * (count - expected) / expected)
  freedom = F64(chance.ways - 1)
  chi_squared < freedom + 5.0 * (2.0 * freedom).sqrt()
}

test "the measure notices a loaded die, and two dice that always agree" {
  die = Chance { ways: 6, outcomes: List.filled_by(600, index => index % 6) }
  expect is_even(die) and not is_even(together(die, die))
  expect not is_even(Chance { ways: 6, outcomes: die.outcomes + List.filled(60, 5) })
}

test "each donkey is dealt every set of tastes, and every card, about equally often" {
  set_time_limit(120s)
  rounds = sample_rounds(each(Donkey.all))
  for chance in [chance_of(every_taste, rounds.map(true_tastes))] + chances_in(rounds) {
    expect Set.of(chance.outcomes).size == chance.ways
    expect is_even(chance)
  }
}

test "no taste or card says anything about another in its round" {
  set_time_limit(120s)
  chances = chances_in(Donkey.all.flat_map(sample_rounds))
  for index, later in chances {
    for earlier in chances[..index] { expect is_even(together(earlier, later)) }
  }
}

test "no taste or card says anything about the same one for another donkey" {
  set_time_limit(120s)
  donkeys = Donkey.all.map(donkey => chances_in(sample_rounds(donkey)))
  for position, later in donkeys {
    for earlier in donkeys[..position] {
      for index, chance in later { expect is_even(together(earlier[index], chance)) }
    }
  }
}
