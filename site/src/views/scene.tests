import test_tabs { css, wait }
import ../playing { deal, leave_verdict, middle_of, open_fair_one, text_of }

with test_tabs

test "on the screen, the ears point at the better cart and the donkey walks to it" {
  set_time_limit(120s)
  tab = open_fair_one()
  center = middle_of(tab, ".scene")
  expect middle_of(tab, ".cart-left") < center < middle_of(tab, ".cart-right")

  deal(tab, "L")
  wait(2s)
  expect middle_of(tab, ".left-ear") > center

  deal(tab, "LLLRRRL")
  wait(2s)
  expect middle_of(tab, ".cart-left") < middle_of(tab, ".muzzle") < center - 50.0
}

test "Clover's two speech bubbles show until the first card is added, and Biscuit has none" {
  tab = open_fair_one()
  speech = tab.texts(css(".speech text"))
  expect tab.count(css(".speech path")) == 2
  expect speech.join(" ")
    == "My tastes are secret, and I may even dislike some foods. My ears lean to the better stack. If it’s much better, I’m off, and so is your pot!"
  for key in ["h", "d"] {
    tab.press(key)
    expect tab.texts(css(".speech text")) == speech
  }

  tab.click("Add left")
  expect tab.count(css(".speech")) == 0
  tab.click("Bank the pot")
  leave_verdict(tab)
  expect text_of(tab, ".stage h2") == "Biscuit is in no great hurry"
  expect tab.count(css(".speech")) == 0
}
