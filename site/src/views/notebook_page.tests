import test_tabs { css }
import ../playing { deal, open_fair_one, play_fair, text_of }

with test_tabs

test "the notebook narrows with each clue" {
  tab = open_fair_one()
  expect text_of(tab, ".tally strong") == "216" and tab.count(css(".dot")) == 216

  // Carrots are worth -2 or -1, so a third of the tastes are left.
  deal(tab, "L")
  expect text_of(tab, ".tally strong") == "72" and tab.count(css(".dot")) == 72
  expect text_of(tab, ".food-carrots .possible") == "−2 | −1"
  expect text_of(tab, ".food-carrots s") == "0 | +1 | +2 | +3"

  // Hay and thistles add up to 2 in five ways, and to 1 in six.
  deal(tab, "L")
  expect text_of(tab, ".tally strong") == "11" and tab.count(css(".dot")) == 11
  expect tab.count(css(`.food-carrots .possible:first-of-type i[style*="45%"]`)) == 1
  expect text_of(tab, ".clues .sr-only")
    == "1 carrot < nothing | 1 hay, 1 carrot, 1 thistle = nothing"
}

test "a clue leaves out the food that both stacks share" {
  tab = open_fair_one()
  deal(tab, "LLRR")
  expect text_of(tab, ".clues li:last-child .sr-only") == "1 thistle > 3 carrots"
  expect text_of(tab, ".clues li:last-child .clue").replace(" ", "") == "1>3"
  expect tab.count(css(".clues li:last-child b ~ svg .food-carrots")) == 1
}

test "tastes that would have walked keep their dots, but hollow" {
  tab = open_fair_one()
  deal(tab, "LLRR")

  // With carrots at -2 and thistles at 2 or 3, these stacks would be more than 7 apart.
  expect text_of(tab, ".tally strong") == "11"
  expect tab.count(css(".dot .solid")) == 9 and tab.count(css(".dot .hollow")) == 2
  expect tab.is_visible("9 could be true.") and tab.is_visible("2 would have walked by now.")
}

test "a value that only hollow dots have is crossed out" {
  tab = open_fair_one()
  deal(tab, "LRLL")
  expect tab.count(css(".grids svg:last-child .hollow")) == 12
  expect text_of(tab, ".food-thistles s") == "+3"
}

test "the true tastes are ringed, in the right place, once the round is over" {
  tab = open_fair_one()
  deal(tab, "L")
  expect tab.count(css(".truth")) == 0
  tab.click("Bank the pot")
  ringed = css(".grids svg:nth-child(2) .dot:has(.truth)")
  expect tab.attribute(ringed, "data-tip") == "Hay +2, carrots −1, thistles −1"
  expect tab.attribute(ringed, "transform") == "translate(79 78)"
  expect text_of(tab, `.grids svg:nth-child(2) :is(.thistles, [x="79"], [y="81"])`)
    == "thistles −1 | −1 | 2"
}

test "the legend explains a peek's red sides, and after a walk the hollow dots and the ring" {
  set_time_limit(120s)
  tab = open_fair_one()
  play_fair(tab, ["L", "L"])
  deal(tab, "LLLL")
  for key in ["d", "p"] { tab.press(key) }
  expect tab.is_visible("You peeked, so this card pays 15 coins.")
  expect tab.has_text(css(".legend"), "Walks if the card goes on a red side.")

  tab.press("left")
  expect text_of(tab, ".bray, .tally") == "Hee-haw! | 7 of 216 tastes fit the ears"
  expect tab.texts(css(".legend > span")) == [
    "Hay goes across, and carrots go up.",
    "4 could be true.",
    "3 would have walked at another time.",
    "The true one.",
  ]
}
