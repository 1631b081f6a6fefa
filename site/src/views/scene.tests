import test_tabs { css, wait }
import ../playing { deal, middle_of, open_fair_one }

with test_tabs

test "on the screen, the ears point at the better cart and the donkey walks to it" {
  set_time_limit(120s)
  tab = open_fair_one()
  center = middle_of(tab, ".scene")
  expect middle_of(tab, ".cart-left") < center < middle_of(tab, ".cart-right")

  deal(tab, "L")
  wait(2s)
  expect middle_of(tab, ".left-ear") > center

  deal(tab, "LLLRRRL")
  wait(2s)
  expect middle_of(tab, ".cart-left") < middle_of(tab, ".muzzle") < center - 50.0
}
