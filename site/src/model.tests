// A slow, plain model of a round, which the tests of fair, odds and notes compare with the game. It
// shares no sums with the game, so it checks the helpers that the claims take on trust.
import ./food { Mix, Tastes, all_tastes }
import ./round { Round, true_tastes, whole_deck }
import ./stacks { Side }

// How much better the right stack seems for this card's being added.
fn tip(tastes: Tastes, card: Mix, side: Side) -> Int {
  worth = tastes.hay * Int(card.hay)
    + tastes.carrots * Int(card.carrots)
    + tastes.thistles * Int(card.thistles)
  if side == :right { worth } else { -worth }
}

// How much better the right stack seemed than the left, after each card.
pub fn differences(round: Round, tastes: Tastes) -> List<Int> {
  var totals = List<Int>(), total = 0
  for turn in round.turns {
    total += tip(tastes, turn.card, turn.side)
    totals.push(total)
  }

  totals
}

fn leans(round: Round, tastes: Tastes) -> List<Int> {
  differences(round, tastes).map(difference => difference.clamp(-1, 1))
}

// What a watcher would have seen after each card: which way the ears leaned, and whether it stayed.
fn behavior(round: Round, tastes: Tastes) -> List<(Int, Bool)> {
  differences(round, tastes)
    .map(difference => (difference.clamp(-1, 1), difference.abs() <= round.patience))
}

pub fn dots(round: Round) -> List<Tastes> {
  seen = leans(round, true_tastes(round))
  all_tastes().filter(tastes => leans(round, tastes) == seen)
}

pub fn is_solid(round: Round, tastes: Tastes) -> Bool {
  behavior(round, tastes) == behavior(round, true_tastes(round))
}

pub fn solid_dots(round: Round) -> List<Tastes> {
  all_tastes().filter(tastes => is_solid(round, tastes))
}

// How many of these donkeys would stay if the card went on this side.
pub fn stays(round: Round, donkeys: [Tastes], card: Mix, side: Side) -> Int {
  donkeys.count(tastes => {
    difference = differences(round, tastes).last() else 0
    (difference + tip(tastes, card, side)).abs() <= round.patience
  })
}

// Each placed card comes with the sentences that were written down as it was played.
pub fn notes(round: Round, choices: [Text]) -> List<Text> {
  truth = differences(round, true_tastes(round))
  possible = solid_dots(round).map(tastes => differences(round, tastes))
  drawn = choices.size + Int(round.phase == :holding)

  var texts = List<Text>()
  for index, card in whole_deck(round) {
    var text = "Card {index + 1}"
    text.add(if index < drawn or round.is_over() { ": {card.describe()}." } else { "." })
    if index < choices.size {
      text.add(choices[index])
      apart = truth[index].abs()
      if round.is_over() or possible.all(other => other[index].abs() == apart) {
        text.add(" {apart} apart.")
      }
    }

    texts.push(text)
  }

  texts
}
