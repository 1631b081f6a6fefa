import test_tabs { BrowserTab, css, open_tab, wait }
import ./playing { deal, leave_verdict, open_fair_one, play_fair, text_of, bold_sides }

with test_tabs

test "the first donkey stands between two empty stacks" {
  tab = open_tab("/")
  expect tab.attribute(css(".scene"), "aria-label")
    == "Clover, with ears straight up. Left stack: nothing. Right stack: nothing."
  expect tab.count(css(".donkey.ears-level")) == 1
}

test "README.md's example plays as it's shown" {
  tab = open_fair_one()
  for (keys, selector, shown) in [
    ("d", ".patience strong, .face p", "Patience 7 | 1 carrot"),
    ("left", ".pot text, .tally", "2 | 72 of 216 tastes fit the ears"),
    ("d", ".face p", "1 hay, 1 thistle"),
    ("left", ".pot text, .tally strong", "6 | 11"),
    ("d", ".face p", "2 carrots"),
    ("left", ".pot text", "12"),
    ("d p", ".chance, .face p", "82% safe | 1 hay, 2 carrots | 100% safe"),
    ("right", ".pot text", "16"),
    ("b", ".commentary", "You banked 16 coins, and Clover is still thinking it over."),
    ("", ".secret li", "Hay +2 | Carrots −1 | Thistles −1"),
    ("n", ".stage h2, .piece", "Biscuit is in no great hurry"),
  ] {
    for key in keys.words() { tab.press(key) }
    expect text_of(tab, selector) == shown
  }
}

test "a card has to be drawn before it's placed, and placed before the next is drawn" {
  tab = open_fair_one()
  expect tab.is_disabled("Add left") and tab.is_disabled("Add right")
  deal(tab, "LLL")
  expect text_of(tab, ".deck small") == "3 pieces"
  tab.double_click("Draw a card")
  expect text_of(tab, ".face p") == "1 hay, 2 carrots"
  expect tab.count(css(".face .food-hay")) == 1 and tab.count(css(".face .food-carrots")) == 2
  expect tab.is_disabled("Draw a card") and not tab.is_disabled("Add left")
}

test "each cart holds and totals what was dealt to it" {
  tab = open_fair_one()
  deal(tab, "LRLLR")
  expect text_of(tab, ".cart-left text") == "1 | 5 | 0"
  expect text_of(tab, ".cart-right text") == "1 | 1 | 3"
  expect tab.count(css(".cart-left .piece")) == 6
  expect tab.count(css(".cart-right .piece .food-thistles")) == 3
}

test "the ears lean toward the better stack" {
  tab = open_fair_one()
  deal(tab, "L")
  expect tab.count(css(".donkey.ears-right")) == 1
  deal(tab, "L")
  expect tab.count(css(".donkey.ears-level")) == 1
  deal(tab, "R")
  expect tab.count(css(".donkey.ears-left")) == 1
}

test "the pot grows with each balanced turn, and banking moves it to the purse" {
  tab = open_fair_one()
  expect tab.is_disabled("Bank the pot")
  deal(tab, "LLR")
  expect text_of(tab, ".pot text") == "12"
  expect text_of(tab, ".ladder .won") == "+2 | +4 | +6"
  expect text_of(tab, ".ladder [aria-current]") == "+8"
  expect text_of(tab, ".purse strong") == "0"

  tab.click("Bank the pot")
  expect tab.is_visible("You banked 12 coins, and Clover is still thinking it over.")
  expect text_of(tab, ".purse strong") == "12"
  expect text_of(tab, ".lineup strong") == "+12 | pays ×2 | pays ×3 | pays ×5 | pays ×8"
}

test "the pot can't be banked with a card in hand" {
  tab = open_fair_one()
  deal(tab, "L")
  expect tab.is_visible("The ears lean right, so that stack seems better. Bank, or draw again?")
  expect not tab.is_disabled("Bank the pot")
  tab.click("Draw a card")
  expect tab.is_disabled("Bank the pot")
}

test "Clover stays when the stacks are 7 apart, which is the stated patience" {
  tab = open_fair_one()
  expect text_of(tab, ".patience strong") == "Patience 7"
  deal(tab, "LRLLL")
  expect tab.count(css(".donkey.walked, .secret")) == 0
  tab.click("Bank the pot")
  expect text_of(tab, ".sums")
    == "Left was worth −6 and right 1. That’s 7 apart, against a patience of 7."
}

test "Clover walks when the stacks are 8 apart, and the pot is lost" {
  tab = open_fair_one()
  deal(tab, "LRLLLRRRL")
  expect tab.count(css(".donkey.walked.ears-right")) == 1
  expect tab.is_visible("Hee-haw! Clover chose the right stack, and you lost a pot of 72 coins.")
  expect text_of(tab, ".secret li") == "Hay +2 | Carrots −1 | Thistles −1"
  expect text_of(tab, ".sums")
    == "Left was worth −7 and right 1. That’s 8 apart, against a patience of 7."
  expect text_of(tab, ".purse strong") == "0"
  expect text_of(tab, ".lineup .lost") == "walked"
}

test "the next donkey has empty stacks, less patience and a higher stake" {
  tab = open_fair_one()
  deal(tab, "L")
  tab.click("Bank the pot")
  leave_verdict(tab)
  expect tab.count(css(".piece")) == 0 and text_of(tab, ".pot text") == "0"
  expect text_of(tab, ".patience strong") == "Patience 6"
  expect text_of(tab, ".ladder li") == "+4 | +8 | +12 | +16 | +20 | +24 | +28 | +32 | +36 | +40"
  expect text_of(tab, ".purse strong") == "2"
}

test "a phone fits the page, and shows each food's range beside the cards" {
  set_time_limit(120s)
  tab = open_fair_one()
  tab.resize(340, 700)
  deal(tab, "LRLL")
  expect text_of(tab, ".crib span") == "−2 to +3 | −1 | −2 to +2"
  expect not tab.overflows_horizontally(css("html"))
}

fn expect_text_within(tab: BrowserTab, frame: Str) {
  wait(1s)
  outer = tab.bounding_box(css(frame))
  for box in tab.bounding_boxes(css("{frame} :is(h2, h3, p, li, td, button)")) {
    expect outer.x <= box.x and box.x + box.width <= outer.x + outer.width
  }
}

test "on the narrowest phone, no screen's text or buttons run past its edge" {
  set_time_limit(300s)
  tab = open_fair_one()
  tab.resize(320, 568)
  deal(tab, bold_sides[0])
  expect_text_within(tab, ".stage")
  expect_text_within(tab, "aside")
  for button in ["How to play", "New fair"] {
    tab.click(button)
    expect_text_within(tab, "dialog")
    tab.press("escape")
  }

  tab.click("Bank the pot")
  expect_text_within(tab, ".stage")
  leave_verdict(tab)
  deal(tab, bold_sides[1])
  for button in ["Next hunch", "Call it"] {
    tab.click(button)
    expect_text_within(tab, ".stage")
  }

  leave_verdict(tab)
  play_fair(tab, bold_sides[2..])
  expect_text_within(tab, ".results")
}

test "random clicks, keys and reloads never break the page" {
  set_time_limit(300s)
  open_fair_one().run_random_steps(150)
}
