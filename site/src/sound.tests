import test_tabs { css, open_tab }
import ./playing { deal, dot, leave_verdict, text_of }

with test_tabs

test "the game plays with sound at first, which stays off once it's been turned off" {
  set_time_limit(120s)
  tab = open_tab("/?fair=1")
  for _ in 0..2 { tab.click(css(dot(1, 0, 3))) }
  deal(tab, "L")
  tab.click("Bank the pot")
  leave_verdict(tab)
  deal(tab, "LLR")
  expect text_of(tab, ".lineup :is(.won, .lost)") == "+2 | walked"

  tab.click("Turn the sound off")
  tab.reload()
  expect tab.is_visible("Turn the sound on")
}
