import ./cards { card_sizes }
import ./food { Mix, Tastes }

expect scale.size == card_sizes.size

test "the donkey brays only when it walks" {
  patience = each(2, 3)
  var round = Round(Tastes { hay: 3, carrots: 0, thistles: 0 }, [Mix { hay: 1 }], patience, 1)
  round.play(:draw)
  round.play(:place(:left))
  expect tune_for(:place(:left), round).has(haw) == (patience == 2)
}
