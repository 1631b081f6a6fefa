import random
import test_tabs
import ./playing { deal, open_fair, open_fair_one, random_numbers, text_of }

with test_tabs

test "an address with no proper number resumes the latest fair" {
  tab = open_fair_one()
  deal(tab, "LL")
  tab.visit(each("/", "/?fair=0", "/?fair=hay", "/?fair=1000000"))
  expect text_of(tab, ".pot text") == "6" and tab.address() == "/?fair=1"
}

test "a first visit keeps the fair that it's dealt, and its address names that one" {
  // There's no fair 0, so this address names none.
  tab = open_fair(0)
  expect tab.address() == "/?fair={random_numbers[0]}"
}

test "a friend's link deals the same fair from its start" {
  tab = open_fair_one()
  deal(tab, "L")
  tab.click("Challenge a friend")
  link = tab.copied() else panic("nothing was copied")
  expect link.starts_with("http") and link.ends_with("/?fair=1")
  friend = open_fair_one(browser: "friend")
  friend.click("Draw a card")
  expect text_of(friend, ".face p") == "1 carrot"
}

test "the last fair has a link too, and the page says that it was copied" {
  tab = open_fair(999_999)
  expect text_of(tab, "footer span") == "Fair no. 999999"
  tab.click("Challenge a friend")
  expect tab.copied()?.ends_with("?fair=999999") == true
  expect tab.is_visible("Link copied. It deals the same donkeys and cards.")
}

test "the link that's copied after Back is for the fair on the screen" {
  tab = open_fair_one()
  tab.visit("/?fair=1#again")
  tab.click("New fair")
  tab.back()
  tab.click("Challenge a friend")
  expect text_of(tab, "footer span") == "Fair no. {random_numbers[0]}"
  expect tab.copied()?.ends_with("/?fair={random_numbers[0]}") == true
}

test "the address names the fair on the screen, however the player moves through the history" {
  set_time_limit(120s)
  var rng = random.new(each(0..4)), behind = 0, ahead = 0
  tab = open_fair_one()
  for turn in 0..12 {
    match rng.below(4) {
      0 => tab.click("New fair")
      1 if behind > 0 => {
        tab.back()
        (behind, ahead) = (behind - 1, ahead + 1)
      }
      2 if ahead > 0 => {
        tab.forward()
        (behind, ahead) = (behind + 1, ahead - 1)
      }
      else => {
        tab.visit("{tab.address().cut('#').0}#{turn}")
        (behind, ahead) = (behind + 1, 0)
      }
    }

    expect tab.address().cut('#').0 == text_of(tab, "footer span").replace("Fair no. ", "/?fair=")
  }
}
