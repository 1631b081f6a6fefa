import test_tabs { css, open_tab }
import ./playing { deal, open_fair_one, text_of }

with test_tabs

test "the first donkey stands between two empty stacks" {
  tab = open_tab("/")
  expect tab.attribute(css(".scene"), "aria-label")
    == "Clover, with ears straight up. Left stack: nothing. Right stack: nothing."
  expect tab.count(css(".donkey.ears-level")) == 1
}

test "a card has to be drawn before it's placed, and placed before the next is drawn" {
  tab = open_fair_one()
  expect tab.is_disabled("Add left") and tab.is_disabled("Add right")
  deal(tab, "LLL")
  expect text_of(tab, ".deck small") == "3 pieces"
  tab.double_click("Draw a card")
  expect text_of(tab, ".face p") == "1 hay, 2 carrots"
  expect tab.count(css(".face .food-hay")) == 1 and tab.count(css(".face .food-carrots")) == 2
  expect tab.is_disabled("Draw a card") and not tab.is_disabled("Add left")
}

test "each cart holds and totals what was dealt to it" {
  tab = open_fair_one()
  deal(tab, "LRLLR")
  expect text_of(tab, ".cart-left text") == "1 | 5 | 0"
  expect text_of(tab, ".cart-right text") == "1 | 1 | 3"
  expect tab.count(css(".cart-left .piece")) == 6
  expect tab.count(css(".cart-right .piece .food-thistles")) == 3
}

test "the ears lean toward the better stack" {
  tab = open_fair_one()
  deal(tab, "L")
  expect tab.count(css(".donkey.ears-right")) == 1
  deal(tab, "L")
  expect tab.count(css(".donkey.ears-level")) == 1
  deal(tab, "R")
  expect tab.count(css(".donkey.ears-left")) == 1
}
