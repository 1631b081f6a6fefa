import test_tabs { BrowserTab, css, open_blank_tab, wait }
import ../playing { open_fair_one }

with test_tabs

// Draws a card on a touch screen, and puts a finger on it.
fn touch_card() -> BrowserTab {
  tab = open_blank_tab()
  tab.add_touch_screen()
  tab.resize(390, 800)
  tab.visit("/?fair=1")
  tab.tap("Draw a card")
  wait(1s)
  tab.finger_down(css(".held"), 60.0, 80.0)
  tab
}

test "a card that's swiped to a side goes on that stack" {
  set_time_limit(120s)
  side = each("left", "right")
  tab = touch_card()
  tab.finger_move(css(".to-{side}"), 50.0, 60.0)
  tab.finger_up()
  expect tab.count(css(".cart-{side} .piece")) == 1 and tab.count(css(".held")) == 0
}

test "a swipe that's taken back or interrupted leaves the card in hand" {
  set_time_limit(120s)
  tab = touch_card()
  tab.finger_move(css(".to-left"), 50.0, 60.0)
  expect tab.count(css(".held.aim-left")) == 1
  if each(true, false) {
    tab.cancel_touch()
  } else {
    tab.finger_move(css(".hand"), 40.0, 80.0)
    tab.finger_up()
  }

  expect tab.count(css(".held.aim-none")) == 1 and tab.count(css(".piece, .dragged")) == 0
}

test "clicking a cart adds the card to it, if there's one in hand" {
  tab = open_fair_one()
  tab.click(css(".cart-right"))
  expect tab.count(css(".piece")) == 0
  tab.click("Draw a card")
  tab.double_click(css(".cart-right"))
  expect tab.count(css(".cart-right .piece")) == 1
}
