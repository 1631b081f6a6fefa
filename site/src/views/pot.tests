import test_tabs { css }
import ../playing { deal, dot, hunch_of, leave_verdict, open_fair_one, play_fair, text_of }

with test_tabs

test "a call banks double or half, just once, in every tab" {
  set_time_limit(120s)
  (hunch, purse, status, call) = each(
    (
      dot(2, -1, -1),
      "12",
      "You called right, banked 12 coins, and left Clover thinking it over.",
      "Your call doubled a pot of 6 | Hay +2 | Carrots −1 | Thistles −1",
    ),
    (
      dot(2, -2, 0),
      "3",
      "You called wrong, banked 3 coins, and left Clover thinking it over.",
      "Your call halved a pot of 6 | Hay +2 | Carrots −2 | Thistles 0",
    ),
  )
  (tab, other) = (open_fair_one(), open_fair_one())
  deal(tab, "LL")
  tab.click(css(hunch))
  expect text_of(tab, ".offer") == "1 in 11: 12 or 3"
  tab.click("Call it")
  for key in ["c", "b"] { tab.press(key) }
  other.press("c")
  tab.reload()
  for each_tab in [tab, other] {
    expect text_of(each_tab, ".purse strong") == purse and each_tab.is_visible(status)
    expect text_of(each_tab, ".lineup .won") == "+{purse}"
    expect text_of(each_tab, ".secret > ul li") == "Hay +2 | Carrots −1 | Thistles −1"
    expect text_of(each_tab, ".your-call :is(h3, li)") == call
  }

  leave_verdict(tab)
  expect text_of(tab, ".stage h2") == "Biscuit is in no great hurry" and hunch_of(tab) == ""
}

test "Bank the pot pays the pot, whatever the hunch" {
  tab = open_fair_one()
  deal(tab, "LL")
  tab.click(css(each(dot(2, -1, -1), dot(2, -2, 0))))
  tab.click("Bank the pot")
  tab.press("c")
  expect text_of(tab, ".purse strong") == "6" and tab.count(css(".your-call")) == 0
}

test "a call is offered only with a pot and a hunch, and an odd pot's half is rounded up" {
  tab = open_fair_one()
  for key in ["h", "c", "d", "c"] {
    tab.press(key)
    expect hunch_of(tab) == "−2 −2 −2" and tab.is_disabled("Call it")
    expect text_of(tab, ".offer") == ""
  }

  for key in ["p", "left"] { tab.press(key) }
  expect text_of(tab, ".pot text") == "1" and hunch_of(tab) == "−2 −2 −2"
  expect text_of(tab, ".offer") == "1 in 72: 2 or 1"
  for key in ["d", "c", "left", "c"] { tab.press(key) }
  expect text_of(tab, ".pot text") == "5" and tab.is_visible("Your hunch is ruled out.")
  expect text_of(tab, ".offer") == "" and tab.is_disabled("Call it")
  tab.press("h")
  expect text_of(tab, ".offer") == "1 in 11: 10 or 3"
  tab.press("c")
  expect text_of(tab, ".purse strong") == "3"
}

test "the last solid dot stays the hunch, and is a sure call" {
  tab = open_fair_one()
  deal(tab, "LLLLLRLLRR")
  for _ in 0..2 {
    tab.click("Next hunch")
    expect hunch_of(tab) == "+2 −1 −1"
  }

  expect text_of(tab, ".offer") == "1 in 1: 220 or 55"
  tab.click("Call it")
  expect text_of(tab, ".purse strong") == "220"
}

test "the results and the best score count what a call really banked" {
  set_time_limit(120s)
  (hunch, line, purse) = each(
    (dot(0, 1, -2), "called right, banked 32", 54),
    (dot(1, 1, -2), "called wrong, banked 8", 30),
  )
  tab = open_fair_one()
  play_fair(tab, ["L", "L", "L", "L"])
  expect text_of(tab, ".purse strong") == "22"
  deal(tab, "L")
  tab.click(css(hunch))
  tab.click("Call it")
  leave_verdict(tab)
  expect text_of(tab, "tbody td:nth-child(2)")
    == "banked 2 | banked 4 | banked 6 | banked 10 | {line}"
  expect text_of(tab, ".purse strong, .best") == "{purse} | Your best: {purse} coins"
}
