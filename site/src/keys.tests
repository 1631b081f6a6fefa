import test_tabs
import ./playing { open_fair_one, text_of }

with test_tabs

test "a round can be played by its keys, and those pressed out of turn do nothing" {
  tab = open_fair_one()
  for key in ["b", "left", "n", "d", "d", "left", "left", "d", "b", "p", "right"] { tab.press(key) }
  expect text_of(tab, ".cart-left text") == "0 | 1 | 0"
  expect text_of(tab, ".cart-right text") == "1 | 0 | 1"

  for key in ["b", "b", "d", "n", "n"] { tab.press(key) }
  expect text_of(tab, ".purse strong") == "4"
  expect text_of(tab, ".stage h2") == "Biscuit is in no great hurry"
}

test "keys don't play the game while the help is open" {
  tab = open_fair_one()
  tab.press("?")
  expect text_of(tab, "dialog h2") == "How to play"
  tab.press("d")
  tab.press("escape")
  expect text_of(tab, "dialog, .face") == ""
  tab.press("d")
  expect text_of(tab, ".face p") == "1 carrot"
}

test "the help explains hunches and calls, and lists their keys" {
  tab = open_fair_one()
  tab.press("?")
  headings = text_of(tab, "dialog li strong")
  expect headings.contains("Follow a hunch") and headings.contains("Call it")
  tab.click("Keys")
  expect tab.is_visible("Try the next hunch") and tab.is_visible("Call your hunch")
}
