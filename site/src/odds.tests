import ./donkeys { Donkey }
import ./fair { FairNumber, deal_round }
import ./food { Tastes }
import ./model

expect Odds { stays: 2, out_of: 3 }.percent() == 67
expect Odds { stays: 1, out_of: 3 }.percent() == 33
expect Odds { stays: 215, out_of: 216 }.percent() == 99
expect Odds { stays: 1, out_of: 216 }.percent() == 1

// There's one hay on the left, and the ears have shown that it's worth 1, 2 or 3. Patience is 3.
fn after_one_hay() -> Round {
  var round = Round(Tastes { hay: 1, carrots: 0, thistles: 0 }, [Mix { hay: 1 }], 3, 1)
  round.play(:draw)
  round.play(:place(:left))
  round
}

test "a side's odds are the share of solid dots that would stay" {
  round = after_one_hay()
  expect odds_for(round, Mix { hay: 2 }, :left) == Odds { stays: 36, out_of: 108 }
  expect odds_for(round, Mix { hay: 2 }, :right) == Odds { stays: 108, out_of: 108 }
  expect safer_side(round, Mix { hay: 2 }) == :right
}

test "a placed card's odds stay those that a peek gave, as a dealt round goes on" (
  number: FairNumber,
  donkey: Donkey,
  risky_turn: u8,
) {
  set_time_limit(120s)
  var round = deal_round(number, donkey), peeks = List<List<Odds>>()
  while round.allows(:draw) {
    round.play(:draw)
    held = round.card_in_hand() else panic("a card was just drawn")
    peeks.push(Side.all.map(side => odds_for(round, held, side)))
    round.play(
      :place(if round.turns.size == risky_turn % 10 { :left } else { safer_side(round, held) })
    )
    for index, peek in peeks {
      expect Side.all.map(side => past_odds(round, index, side)) == peek
    }
  }
}

test "the next card's odds match a plain count over every card and solid dot" {
  var stays = 0
  for (h, c, t) in [(2, 0, 0), (0, 2, 0), (0, 0, 2), (1, 1, 0), (1, 0, 1), (0, 1, 1)] {
    var left = 0, right = 0
    for hay in 1..=3 {
      for carrots in -2..=3 {
        for thistles in -2..=3 {
          worth = h * hay + c * carrots + t * thistles
          if -3 <= hay + worth <= 3 { left += 1 }
          if -3 <= hay - worth <= 3 { right += 1 }
        }
      }
    }

    stays += max(left, right)
  }

  expect odds_for_next_card(after_one_hay()) == Odds { stays, out_of: 6 * 108 }
}

test "the odds and the forecast match a plain model at each turn of a dealt round" (
  number: FairNumber,
  donkey: Donkey,
) {
  set_time_limit(120s)
  var round = deal_round(number, donkey)
  while round.allows(:draw) {
    solid_dots = model.solid_dots(round)
    cards = cards_of_size(card_sizes[round.turns.size])
    stays = cards.sum(
      card => max(
        model.stays(round, solid_dots, card, :left),
        model.stays(round, solid_dots, card, :right),
      )
    )
    expect odds_for_next_card(round) == Odds { stays, out_of: cards.size * solid_dots.size }

    round.play(:draw)
    held = round.card_in_hand() else panic("a card was just drawn")
    for side in Side.all {
      expect odds_for(round, held, side)
        == Odds { stays: model.stays(round, solid_dots, held, side), out_of: solid_dots.size }
    }

    round.play(:place(safer_side(round, held)))
  }
}
