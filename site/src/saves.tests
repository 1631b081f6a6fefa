import test_tabs { css, open_tab }
import ./playing { deal, open_fair_one, play_fair, text_of }

with test_tabs

test "a single tab with no diary takes its first move" {
  tab = open_fair_one()
  tab.click("Draw a card")
  expect text_of(tab, ".face p") == "1 carrot"
}

test "reloading doesn't get rid of a card that's been drawn, or of a peek" {
  tab = open_fair_one()
  deal(tab, "LL")
  tab.click("Draw a card")
  tab.click("Peek at odds")
  tab.reload()
  expect text_of(tab, ".face p") == "2 carrots" and tab.is_disabled("Bank the pot")
  expect text_of(tab, ".pot text") == "6" and text_of(tab, ".ladder [aria-current]") == "+3"
}

test "the game goes on when storage is damaged and full" {
  set_time_limit(120s)
  tab = open_tab("/?fair=1")
  tab.store(:local, "diary", "hee-haw")
  tab.store(:unsent, "diary", "hee-haw")
  tab.set_storage_full(true)
  tab.reload()
  deal(tab, "LL")
  expect text_of(tab, ".pot text") == "6"
}

test "a best score that storage had no room for is saved once there's room" {
  set_time_limit(120s)
  tab = open_fair_one()
  deal(tab, "L")
  tab.set_storage_full(true)
  play_fair(tab, ["", "L", "L", "L", "L"])
  tab.click("Play another fair")
  tab.set_storage_full(false)
  tab.click("Draw a card")
  tab.reload()
  expect text_of(tab, ".best") == "Your best: 38 coins"
}

test "only the sound setting is kept where a crash could undo it" {
  set_time_limit(120s)
  tab = open_fair_one()
  play_fair(tab, ["L", "L", "L", "L", "L"])
  tab.click("Play another fair")
  expect tab.stored_keys(:local) == ["sound"] and tab.stored_keys(:session).is_empty()
}

test "a diary from an earlier version of the page is carried over, just once" {
  tab = open_fair_one()
  tab.store(:local, "diary", `{"fairs":[{"number":2,"steps":[{"move":"draw"}]}],"best":70}`)
  tab.visit("/")
  tab.click("Add left")
  tab.reload()
  expect tab.address() == "/?fair=2" and text_of(tab, ".pot text") == "2"
  expect text_of(tab, ".best") == "Your best: 70 coins"
}

test "a diary from before there were hunches keeps its purse and best score, with no warning" {
  one_card = `{"move":"draw"},{"move":{"place":"left"}},{"move":"bank"}`
  steps = List.filled(5, one_card).join(`,"next_donkey",`)
  tab = open_fair_one()
  tab.store(:unsent, "diary", "\{\"fairs\":[\{\"number\":1,\"steps\":[{steps}]}],\"best\":38}")
  tab.reload()
  expect text_of(tab, ".purse strong, .best") == "38 | Your best: 38 coins"
  expect tab.count(css(".toast")) == 0
}

test "the best score outlasts its fair" {
  tab = open_fair_one()
  expect tab.count(css(".best")) == 0
  play_fair(tab, ["L", "L", "L", "L", "L"])
  tab.click("Play another fair")
  tab.reload()
  expect text_of(tab, ".best") == "Your best: 38 coins" and text_of(tab, ".purse strong") == "0"
}
