// Tabs that share a diary keep in step, and none undoes what another has done.
import random
import test_tabs { open_tab }
import ./diary { diary_after }
import ./fair { steps_to_the_end }
import ./playing { deal, open_fair_one, play_fair, text_of }

with test_tabs

test "two tabs take turns at one fair, and leave a third's alone" {
  (first, second, third) = (open_fair_one(), open_fair_one(), open_tab("/?fair=2"))
  deal(first, "L")
  deal(third, "L")
  deal(second, "L")
  first.click("Bank the pot")
  expect text_of(second, ".purse strong") == "6" and not second.is_visible("Bank the pot")
  expect text_of(third, ".pot text") == "2" and third.is_visible("Bank the pot")
}

test "a round isn't dealt again when another tab pushes its fair out of the diary" {
  set_time_limit(120s)
  (tab, other) = (open_fair_one(), open_tab("/?fair=2"))
  deal(tab, "LL")
  for _ in 0..20 {
    for button in ["Draw a card", "New fair", "Leave"] { other.click(button) }
  }

  expect text_of(open_fair_one(), ".pot text") == "0"
  expect text_of(tab, ".pot text") == "6"
}

test "a round isn't taken back when the diary is erased, damaged, or overwritten by a stale tab" {
  diary: Str? = each(none, "hee-haw", `{"fairs":[{"number":1,"steps":[{"move":"draw"}]}],"best":0}`)
  tab = open_fair_one()
  deal(tab, "LL")
  tab.store(:unsent, "diary", diary)
  expect text_of(tab, ".pot text") == "6"
}

test "a tab that slept through three rounds doesn't wipe them with its next move" {
  set_time_limit(120s)
  (tab, other) = (open_fair_one(), open_fair_one(browser: "other"))
  deal(tab, "L")
  play_fair(other, ["LLLLRRRL", "L", "L"])
  tab.store(:unsent, "diary", other.stored(:unsent, "diary"), is_heard: false)
  tab.click("Draw a card")
  tab.reload()
  expect text_of(tab, ".lineup :is(.won, .lost)") == "walked | +4 | +6"
}

test "a move that's chosen from an out-of-date screen only brings the screen up to date" {
  set_time_limit(120s)
  seed = each(0..24)
  var rng = random.new(seed)
  steps = steps_to_the_end(1, seed)
  shown = rng.below(steps.size)
  latest = diary_after(1, steps[..rng.between(shown + 1, steps.size)])
  tab = open_fair_one()
  tab.store(:unsent, "diary", diary_after(1, steps[..shown]))
  tab.store(:unsent, "diary", latest, is_heard: false)

  keys = ["d", "p", "left", "right", "b", "n", "h", "c"]
  tab.press(keys[seed % keys.size])
  expect tab.stored(:unsent, "diary") == latest
  caught_up = tab.screen()
  tab.reload()
  expect tab.screen() == caught_up
}
