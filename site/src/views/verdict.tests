import test_tabs { css, wait }
import ../buridan { first_winnings }
import ../playing { deal, leave_verdict, open_fair, open_fair_one, random_numbers, text_of }

with test_tabs

test "the trail plots each difference, and the last lies outside the patience" {
  tab = open_fair_one()
  deal(tab, "LLLLRRRL")
  expect text_of(tab, ".trail g text") == "1 | 0 | 2 | 2 | 1 | 5 | 7 | 13"
  expect tab.attribute(css(".trail"), "aria-label")
    == "After each card: right by 1, even, right by 2, right by 2, left by 1, left by 5, left by 7, left by 13"
  expect tab.attribute(css(".trail .inside"), "x") == "-48"
  expect tab.attribute(css(".trail g:nth-of-type(7)"), "transform") == "translate(-48 119)"
  expect tab.attribute(css(".trail .too-far"), "transform") == "translate(-90 136)"
}

test "the trail has a title, and each red edge is labeled with the donkey's patience" {
  tab = open_fair_one()
  deal(tab, "LLLLRRRL")
  expect text_of(tab, "figcaption") == "How far apart, card by card"
  expect text_of(tab, `.trail .patience:is([x="-48"], [x="48"])`) == "patience 7 | patience 7"
  leave_verdict(tab)
  deal(tab, "L")
  tab.click("Bank the pot")
  expect text_of(tab, ".trail .patience") == "patience 6 | patience 6"
}

test "banking shows what the next card would have done" {
  (sides, sentence) = each(
    ("L", "The next card (1 hay, 1 thistle) was safe on either side."),
    ("LRLLL", "The next card (1 carrot, 3 thistles) was safe only on the right."),
    ("LLLLRRRRR", "The next card (6 hay, 2 carrots) would have lost it all. Well judged!"),
  )
  tab = open_fair_one()
  deal(tab, sides)
  tab.click("Bank the pot")
  expect text_of(tab, ".hindsight") == sentence
}

test "after the whole deck, there's only the pot to bank" {
  tab = open_fair_one()
  deal(tab, "LLLLRLRRRL")
  expect tab.is_visible("The whole deck, and Clover is still undecided! Bank your coins.")
  expect tab.is_disabled("Draw a card") and tab.count(css(".dial")) == 0
  tab.click("Bank the pot")
  expect text_of(tab, ".purse strong") == "110" and tab.count(css(".hindsight")) == 0
}

// Where the next button appears depends on the width and the verdict's words, so this aims at it.
test "a double click on Bank doesn't skip the verdict, even if it lands on the next button" {
  tab = open_fair_one()
  deal(tab, "L")
  tab.click("Bank the pot")
  wait(300ms)
  tab.click("Meet Biscuit")
  expect tab.is_visible("Meet Biscuit") and text_of(tab, ".purse strong") == "2"
  leave_verdict(tab)
  expect text_of(tab, ".stage h2") == "Biscuit is in no great hurry"
}

test "Buridan's round is told only once the player's is over" {
  tab = open_fair_one()
  deal(tab, "L")
  expect tab.count(css(".rival")) == 0
  tab.click("Bank the pot")
  expect text_of(tab, ".rival") == "Your rival, Buridan, banked 28 with the same cards."
  expect text_of(tab, ".standing") == "You 2 · Buridan 28"
  expect tab.count(css(".his-call")) == 0

  leave_verdict(tab)
  deal(tab, "L")
  tab.click("Bank the pot")
  expect text_of(tab, ".rival, .his-call")
    == "Your rival, Buridan, called right, banked 144 with the same cards. | His call (−1, +1, +2) doubled a pot of 72."
  expect text_of(tab, ".standing") == "You 6 · Buridan 172"
}

test "Buridan's wrong call is told, and counts for half" {
  tab = open_fair(4)
  deal(tab, "L")
  tab.click("Bank the pot")
  expect text_of(tab, ".rival, .his-call")
    == "Your rival, Buridan, called wrong, banked 28 with the same cards. | His call (−2, +2, 0) halved a pot of 55."
  expect text_of(tab, ".standing") == "You 2 · Buridan 28"
}

test "Buridan plays a new fair's own cards" {
  tab = open_fair_one()
  deal(tab, "L")
  for button in ["Bank the pot", "New fair", "Leave"] { tab.click(button) }
  deal(tab, "L")
  tab.click("Bank the pot")
  his = first_winnings(random_numbers[0])
  expect tab.address() == "/?fair={random_numbers[0]}" and his != first_winnings(1)
  expect text_of(tab, ".standing") == "You 2 · Buridan {his}"
}
