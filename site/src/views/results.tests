import test_tabs { css }
import ../playing { deal, leave_verdict, open_fair_one, play_fair, text_of, bold_sides }

with test_tabs

expect placing(240, 240) == :tied

test "a bold fair beats Buridan, and the results list each round" {
  set_time_limit(120s)
  tab = open_fair_one()
  play_fair(tab, bold_sides, calls: 1)
  expect tab.is_visible("You beat Buridan!")
  expect text_of(tab, ".totals") == "You banked 466 coins to his 452, on the same cards."
  expect text_of(tab, "tbody td:nth-child(2)")
    == "called right, banked 220 | banked 60 | banked 36 | banked 150 | lost on card 3"
  expect text_of(tab, "tbody td:nth-child(3)")
    == "banked 28 | called right, banked 144 | lost on card 4 | called right, banked 280 | lost on card 3"
}

test "a timid fair loses to Buridan, and another starts afresh" {
  tab = open_fair_one()
  play_fair(tab, ["L", "L", "L", "L", "L"])
  expect tab.is_visible("Buridan takes the fair")
  tab.click("Play another fair")
  expect tab.count(css("dialog")) == 0 and text_of(tab, ".purse strong") == "0"
  expect text_of(tab, ".stage h2") == "Clover has all day"
}

test "a fair that matches Buridan's purse is a tie" {
  set_time_limit(120s)
  tab = open_fair_one()
  deal(tab, "LLLLRLRRRL")
  expect text_of(tab, ".deck") == "No cards left"
  for key in ["h", "c"] { tab.press(key) }
  leave_verdict(tab)
  play_fair(tab, ["LLLLL", "L", "LLLLR", "L"])
  expect text_of(tab, ".lineup strong") == "+220 | +60 | +6 | +150 | +16"
  expect text_of(tab, ".rosette text, .results h2") == "Tie | The judges can’t decide"
  expect text_of(tab, ".totals") == "You banked 452 coins to his 452, on the same cards."
}

test "the results can be closed and opened again, and a finished fair is left without asking" {
  set_time_limit(120s)
  tab = open_fair_one()
  play_fair(tab, ["L", "L", "L", "L", "L"])
  tab.click("Close")
  expect tab.count(css("dialog")) == 0
  expect text_of(tab, ".purse strong, .secret h3") == "38 | Duchess’s secret tastes"
  tab.press("n")
  expect text_of(tab, ".totals") == "You banked 38 coins to his 452, on the same cards."

  for button in ["Close", "New fair"] { tab.click(button) }
  expect tab.count(css("dialog[open]")) == 0 and tab.address() != "/?fair=1"
  expect text_of(tab, ".purse strong, .best") == "0 | Your best: 38 coins"
}

test "Buridan's scores aren't cut off on a phone" {
  set_time_limit(120s)
  tab = open_fair_one()
  tab.resize(each(320, 360), 700)
  play_fair(tab, bold_sides, calls: 1)
  expect tab.bounding_box(css("table")).width <= tab.bounding_box(css(".results")).width
}
