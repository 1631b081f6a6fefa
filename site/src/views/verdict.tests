import test_tabs { css }
import ../playing { deal, open_fair_one, text_of }

with test_tabs

test "the trail plots each difference, and the last lies outside the patience" {
  tab = open_fair_one()
  deal(tab, "LLLLRRRL")
  expect text_of(tab, ".trail g text") == "1 | 0 | 2 | 2 | 1 | 5 | 7 | 13"
  expect tab.attribute(css(".trail"), "aria-label")
    == "After each card: right by 1, even, right by 2, right by 2, left by 1, left by 5, left by 7, left by 13"
  expect tab.attribute(css(".trail .inside"), "x") == "-48"
  expect tab.attribute(css(".trail g:nth-of-type(7)"), "transform") == "translate(-48 119)"
  expect tab.attribute(css(".trail .too-far"), "transform") == "translate(-90 136)"
}

test "banking shows what the next card would have done" {
  (sides, sentence) = each(
    ("L", "The next card (1 hay, 1 thistle) was safe on either side."),
    ("LRLLL", "The next card (1 carrot, 3 thistles) was safe only on the right."),
    ("LLLLRRRRR", "The next card (6 hay, 2 carrots) would have lost it all. Well judged!"),
  )
  tab = open_fair_one()
  deal(tab, sides)
  tab.click("Bank the pot")
  expect text_of(tab, ".hindsight") == sentence
}

test "after the whole deck, there's only the pot to bank" {
  tab = open_fair_one()
  deal(tab, "LLLLRLRRRL")
  expect tab.is_visible("The whole deck, and Clover is still undecided! Bank your coins.")
  expect tab.is_disabled("Draw a card") and tab.count(css(".dial")) == 0
  tab.click("Bank the pot")
  expect text_of(tab, ".purse strong") == "110" and tab.count(css(".hindsight")) == 0
}

test "a double click on Bank doesn't skip the verdict" {
  set_time_limit(120s)
  tab = open_fair_one()

  // At this width, the next button appears where the top of Bank was.
  tab.resize(540, 1000)
  deal(tab, "L")
  pointer_y = tab.bounding_box("Bank the pot").y + 1.0
  tab.point_at("Bank the pot", 50.0, 1.0)
  for _ in 0..2 {
    tab.pointer_down()
    tab.pointer_up()
  }

  expect tab.is_visible("Meet Biscuit") and text_of(tab, ".purse strong") == "2"
  next = tab.bounding_box("Meet Biscuit")
  expect next.y < pointer_y < next.y + next.height
}
