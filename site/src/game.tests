import json
import random
import test_tabs { css, open_tab }
import ./fair { steps_to_the_end }
import ./playing {
  deal, dot, hunch_of, leave_verdict, open_fair, open_fair_one, play_fair, text_of,
}

with test_tabs

test "a single tab with no diary takes its first move" {
  tab = open_fair_one()
  tab.click("Draw a card")
  expect text_of(tab, ".face p") == "1 carrot"
}

test "reloading doesn't get rid of a card that's been drawn, or of a peek" {
  tab = open_fair_one()
  deal(tab, "LL")
  tab.click("Draw a card")
  tab.click("Peek at odds")
  tab.reload()
  expect text_of(tab, ".face p") == "2 carrots" and tab.is_disabled("Bank the pot")
  expect text_of(tab, ".pot text") == "6" and text_of(tab, ".ladder [aria-current]") == "+3"
}

test "an address with no proper number resumes the latest fair" {
  tab = open_fair_one()
  deal(tab, "LL")
  tab.visit(each("/", "/?fair=0", "/?fair=hay", "/?fair=1000000"))
  expect text_of(tab, ".pot text") == "6" and tab.address() == "/?fair=1"
}

test "two tabs take turns at one fair, and leave a third's alone" {
  (first, second, third) = (open_fair_one(), open_fair_one(), open_tab("/?fair=2"))
  deal(first, "L")
  deal(third, "L")
  deal(second, "L")
  first.click("Bank the pot")
  expect text_of(second, ".purse strong") == "6" and not second.is_visible("Bank the pot")
  expect text_of(third, ".pot text") == "2" and third.is_visible("Bank the pot")
}

test "a round isn't dealt again when another tab pushes its fair out of the diary" {
  set_time_limit(120s)
  (tab, other) = (open_fair_one(), open_tab("/?fair=2"))
  deal(tab, "LL")
  for _ in 0..20 {
    for button in ["Draw a card", "New fair", "Leave"] { other.click(button) }
  }

  expect text_of(open_fair_one(), ".pot text") == "0"
  expect text_of(tab, ".pot text") == "6"
}

test "a round isn't taken back when the diary is erased, damaged, or overwritten by a stale tab" {
  diary: Str? = each(none, "hee-haw", `{"fairs":[{"number":1,"steps":[{"move":"draw"}]}],"best":0}`)
  tab = open_fair_one()
  deal(tab, "LL")
  tab.store(:unsent, "diary", diary)
  expect text_of(tab, ".pot text") == "6"
}

test "a tab that slept through three rounds doesn't wipe them with its next move" {
  set_time_limit(120s)
  (tab, other) = (open_fair_one(), open_fair_one(browser: "other"))
  deal(tab, "L")
  play_fair(other, ["LLLLRRRL", "L", "L"])
  tab.store(:unsent, "diary", other.stored(:unsent, "diary"), is_heard: false)
  tab.click("Draw a card")
  tab.reload()
  expect text_of(tab, ".lineup :is(.won, .lost)") == "walked | +4 | +6"
}

fn diary_after(number: FairNumber, steps: [Step]) -> Text {
  var played = Fair(number), diary = Diary()
  for step in steps { played.play(step) }
  diary.record(played)
  json.encode(diary)
}

test "a move that's chosen from an out-of-date screen only brings the screen up to date" {
  set_time_limit(120s)
  seed = each(0..24)
  var rng = random.new(seed)
  steps = steps_to_the_end(1, seed)
  shown = rng.below(steps.size)
  latest = diary_after(1, steps[..rng.between(shown + 1, steps.size)])
  tab = open_fair_one()
  tab.store(:unsent, "diary", diary_after(1, steps[..shown]))
  tab.store(:unsent, "diary", latest, is_heard: false)

  keys = ["d", "p", "left", "right", "b", "n", "h", "c"]
  tab.press(keys[seed % keys.size])
  expect tab.stored(:unsent, "diary") == latest
  caught_up = tab.screen()
  tab.reload()
  expect tab.screen() == caught_up
}

test "the game goes on when storage is damaged and full" {
  set_time_limit(120s)
  tab = open_tab("/?fair=1")
  tab.store(:local, "diary", "hee-haw")
  tab.store(:unsent, "diary", "hee-haw")
  tab.set_storage_full(true)
  tab.reload()
  deal(tab, "LL")
  expect text_of(tab, ".pot text") == "6"
}

test "a best score that storage had no room for is saved once there's room" {
  set_time_limit(120s)
  tab = open_fair_one()
  deal(tab, "L")
  tab.set_storage_full(true)
  play_fair(tab, ["", "L", "L", "L", "L"])
  tab.click("Play another fair")
  tab.set_storage_full(false)
  tab.click("Draw a card")
  tab.reload()
  expect text_of(tab, ".best") == "Your best: 38 coins"
}

test "only the sound setting is kept where a crash could undo it" {
  set_time_limit(120s)
  tab = open_fair_one()
  play_fair(tab, ["L", "L", "L", "L", "L"])
  tab.click("Play another fair")
  expect tab.stored_keys(:local) == ["sound"] and tab.stored_keys(:session).is_empty()
}

test "a diary from an earlier version of the page is carried over, just once" {
  tab = open_fair_one()
  tab.store(:local, "diary", `{"fairs":[{"number":2,"steps":[{"move":"draw"}]}],"best":70}`)
  tab.visit("/")
  tab.click("Add left")
  tab.reload()
  expect tab.address() == "/?fair=2" and text_of(tab, ".pot text") == "2"
  expect text_of(tab, ".best") == "Your best: 70 coins"
}

test "a diary from before there were hunches keeps its purse and best score, with no warning" {
  one_card = `{"move":"draw"},{"move":{"place":"left"}},{"move":"bank"}`
  steps = List.filled(5, one_card).join(`,"next_donkey",`)
  tab = open_fair_one()
  tab.store(:unsent, "diary", "\{\"fairs\":[\{\"number\":1,\"steps\":[{steps}]}],\"best\":38}")
  tab.reload()
  expect text_of(tab, ".purse strong, .best") == "38 | Your best: 38 coins"
  expect tab.count(css(".toast")) == 0
}

test "the best score outlasts its fair" {
  tab = open_fair_one()
  expect tab.count(css(".best")) == 0
  play_fair(tab, ["L", "L", "L", "L", "L"])
  tab.click("Play another fair")
  tab.reload()
  expect text_of(tab, ".best") == "Your best: 38 coins" and text_of(tab, ".purse strong") == "0"
}

test "leaving a fair that's under way asks first" {
  tab = open_fair_one()
  deal(tab, "L")
  tab.click("New fair")
  tab.click("Stay")
  expect text_of(tab, ".pot text") == "2"
  tab.click("New fair")
  tab.click("Leave")
  expect text_of(tab, ".pot text") == "0" and tab.address() != "/?fair=1"
}

test "a hunch alone puts a fair under way, and staying keeps it" {
  tab = open_fair_one()
  tab.press("h")
  tab.click("New fair")
  expect tab.is_visible("Leave this fair unfinished?")
  tab.click("Stay")
  expect hunch_of(tab) == "−2 −2 −2"
}

test "pressing New fair twenty times doesn't lose a fair that has moves" {
  set_time_limit(120s)
  tab = open_fair_one()
  deal(tab, "LL")
  tab.visit("/?fair=2")
  for _ in 0..20 { tab.click("New fair") }
  tab.visit("/?fair=1")
  expect text_of(tab, ".pot text") == "6"
}

// A test's page always draws these numbers first.
const random_numbers = [601_809, 546_366]

test "a first visit keeps the fair that it's dealt, and its address names that one" {
  // There's no fair 0, so this address names none.
  tab = open_fair(0)
  expect tab.address() == "/?fair={random_numbers[0]}"
}

test "a new fair isn't the one that's open, even if its number comes up" {
  tab = open_fair(random_numbers[0])
  tab.click("New fair")
  expect tab.address() == "/?fair={random_numbers[1]}"
}

test "a new fair doesn't wipe one that was left unfinished, even if its number comes up" {
  tab = open_fair_one()
  deal(open_fair(random_numbers[0]), "LL")
  tab.click("New fair")
  expect tab.address() == "/?fair={random_numbers[1]}"
  expect text_of(open_fair(random_numbers[0]), ".pot text") == "6"
}

test "a new fair isn't one that was played while the tab slept" {
  tab = open_fair_one()
  tab.store(:unsent, "diary", diary_after(random_numbers[0], [:move(:draw)]), is_heard: false)
  tab.click("New fair")
  expect tab.address() == "/?fair={random_numbers[1]}"
}

test "a friend's link deals the same fair from its start" {
  tab = open_fair_one()
  deal(tab, "L")
  tab.click("Challenge a friend")
  link = tab.copied() else panic("nothing was copied")
  expect link.starts_with("http") and link.ends_with("/?fair=1")
  friend = open_fair_one(browser: "friend")
  friend.click("Draw a card")
  expect text_of(friend, ".face p") == "1 carrot"
}

test "the last fair has a link too, and the page says that it was copied" {
  tab = open_fair(999_999)
  expect text_of(tab, "footer span") == "Fair no. 999999"
  tab.click("Challenge a friend")
  expect tab.copied()?.ends_with("?fair=999999") == true
  expect tab.is_visible("Link copied. It deals the same donkeys and cards.")
}

test "the link that's copied after Back is for the fair on the screen" {
  tab = open_fair_one()
  tab.visit("/?fair=1#again")
  tab.click("New fair")
  tab.back()
  tab.click("Challenge a friend")
  expect text_of(tab, "footer span") == "Fair no. {random_numbers[0]}"
  expect tab.copied()?.ends_with("/?fair={random_numbers[0]}") == true
}

test "the address names the fair on the screen, however the player moves through the history" {
  set_time_limit(120s)
  var rng = random.new(each(0..4)), behind = 0, ahead = 0
  tab = open_fair_one()
  for turn in 0..12 {
    match rng.below(4) {
      0 => tab.click("New fair")
      1 if behind > 0 => {
        tab.back()
        (behind, ahead) = (behind - 1, ahead + 1)
      }
      2 if ahead > 0 => {
        tab.forward()
        (behind, ahead) = (behind + 1, ahead - 1)
      }
      else => {
        tab.visit("{tab.address().cut('#').0}#{turn}")
        (behind, ahead) = (behind + 1, 0)
      }
    }

    expect tab.address().cut('#').0 == text_of(tab, "footer span").replace("Fair no. ", "/?fair=")
  }
}

test "the game plays with sound at first, which stays off once it's been turned off" {
  set_time_limit(120s)
  tab = open_tab("/?fair=1")
  for _ in 0..2 { tab.click(css(dot(1, 0, 3))) }
  deal(tab, "L")
  tab.click("Bank the pot")
  leave_verdict(tab)
  deal(tab, "LLR")
  expect text_of(tab, ".lineup :is(.won, .lost)") == "+2 | walked"

  tab.click("Turn the sound off")
  tab.reload()
  expect tab.is_visible("Turn the sound on")
}
