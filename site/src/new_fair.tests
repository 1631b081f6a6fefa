// When New fair asks first, and which fair it then deals.
import test_tabs
import ./diary { diary_after }
import ./playing { deal, hunch_of, open_fair, open_fair_one, random_numbers, text_of }

with test_tabs

test "leaving a fair that's under way asks first" {
  tab = open_fair_one()
  deal(tab, "L")
  tab.click("New fair")
  tab.click("Stay")
  expect text_of(tab, ".pot text") == "2"
  tab.click("New fair")
  tab.click("Leave")
  expect text_of(tab, ".pot text") == "0" and tab.address() != "/?fair=1"
}

test "a hunch alone puts a fair under way, and staying keeps it" {
  tab = open_fair_one()
  tab.press("h")
  tab.click("New fair")
  expect tab.is_visible("Leave this fair unfinished?")
  tab.click("Stay")
  expect hunch_of(tab) == "−2 −2 −2"
}

test "pressing New fair twenty times doesn't lose a fair that has moves" {
  set_time_limit(120s)
  tab = open_fair_one()
  deal(tab, "LL")
  tab.visit("/?fair=2")
  for _ in 0..20 { tab.click("New fair") }
  tab.visit("/?fair=1")
  expect text_of(tab, ".pot text") == "6"
}

test "a new fair isn't the one that's open, even if its number comes up" {
  tab = open_fair(random_numbers[0])
  tab.click("New fair")
  expect tab.address() == "/?fair={random_numbers[1]}"
}

test "a new fair doesn't wipe one that was left unfinished, even if its number comes up" {
  tab = open_fair_one()
  deal(open_fair(random_numbers[0]), "LL")
  tab.click("New fair")
  expect tab.address() == "/?fair={random_numbers[1]}"
  expect text_of(open_fair(random_numbers[0]), ".pot text") == "6"
}

test "a new fair isn't one that was played while the tab slept" {
  tab = open_fair_one()
  tab.store(:unsent, "diary", diary_after(random_numbers[0], [:move(:draw)]), is_heard: false)
  tab.click("New fair")
  expect tab.address() == "/?fair={random_numbers[1]}"
}
