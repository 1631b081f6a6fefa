import ./donkeys { Donkey }
import ./fair { FairNumber, deal_round }
import ./odds { safer_side }

test "the next hunch visits each solid dot once, in order, and goes round" (
  number: FairNumber,
  donkey: Donkey,
  cards: u8,
) {
  set_time_limit(120s)
  var round = deal_round(number, donkey)
  for _ in 0..cards % 6 {
    round.play(:draw)
    round.play(:place(safer_side(round, round.card_in_hand() else break)))
  }

  if round.is_over() { return }
  dots = round.solid_dots().sorted_by(tastes => (tastes.hay, tastes.carrots, tastes.thistles))
  for dot in dots + [dots[0]] {
    round.play(:choose_hunch(next_hunch(round)))
    expect round.hunch == dot
  }
}

test "a side is marked as walking only past the patience" {
  round = deal_round(1, :clover)
  hunch = Tastes { hay: -2, carrots: -1, thistles: 3 }
  expect outlook(round, hunch, Mix { hay: 3, carrots: 1 }, :left)
    == Outlook { apart: 7, walks: false }
  expect outlook(round, hunch, Mix { hay: 4 }, :right) == Outlook { apart: 8, walks: true }
}
