import test_tabs { css }
import ../playing { deal, open_fair_one, text_of }

with test_tabs

// These four cards leave 19 solid dots. The counts below come from a separate model of the game.
const opening = "LRLL"

test "a peek shows each side's odds, and halves the card's pay" {
  tab = open_fair_one()
  deal(tab, opening)
  tab.click("Draw a card")
  expect tab.count(css(".chance, .dot .walks")) == 0
  expect tab.is_visible("Peeking halves this card’s pay of 10 coins.")

  // The card is a carrot and two thistles. 17 solid dots stay if it goes left, and 14 if right.
  tab.click("Peek at odds")
  expect text_of(tab, ".to-left .chance") == "89% safe"
  expect text_of(tab, ".to-right .chance") == "74% safe"
  expect tab.count(css(".walks.if-left")) == 2 and tab.count(css(".walks.if-right")) == 5

  // An arc from the top that goes counterclockwise is the dot's left half.
  expect tab.count(css(`.walks.if-left[d="M0-6a6 6 0 0 0 0 12z"]`)) == 2

  tab.click(css(".to-left"))
  expect text_of(tab, ".ladder .won") == "+2 | +4 | +6 | +8 | +5"
  expect text_of(tab, ".pot text") == "25"
  tab.click("Draw a card")
  expect tab.count(css(".chance, .dot .walks")) == 0
}

test "the dial gives the chance of getting through the next card" {
  tab = open_fair_one()
  expect text_of(tab, ".dial text") == "100%"

  // Of ten cards for each of 19 solid dots, 177 are safe on the card's better side.
  deal(tab, opening)
  expect text_of(tab, ".dial text") == "93%"
}
