import test_tabs { BrowserTab, css, wait }
import ../playing { open_fair_one, open_touch_screen }

with test_tabs

// Draws a card on a touch screen, and puts a finger on it.
fn touch_card() -> BrowserTab {
  tab = open_touch_screen(390, 800)
  tab.tap("Draw a card")
  wait(1s)
  tab.finger_down(css(".held"), 60.0, 80.0)
  tab
}

test "a card that's swiped to a side goes on that stack" {
  set_time_limit(120s)
  side = each("left", "right")
  tab = touch_card()
  tab.finger_move(css(".to-{side}"), 50.0, 60.0)
  tab.finger_up()
  expect tab.count(css(".cart-{side} .piece")) == 1 and tab.count(css(".held")) == 0
}

test "a swipe that's taken back or interrupted leaves the card in hand" {
  set_time_limit(120s)
  tab = touch_card()
  tab.finger_move(css(".to-left"), 50.0, 60.0)
  expect tab.count(css(".held.aim-left")) == 1
  if each(true, false) {
    tab.cancel_touch()
  } else {
    tab.finger_move(css(".hand"), 40.0, 80.0)
    tab.finger_up()
  }

  expect tab.count(css(".held.aim-none")) == 1 and tab.count(css(".piece, .dragged")) == 0
}

// One finger is on the card, and may slide far enough to place it. The other lands anywhere.
type Touch = card_down | slide | card_up | other_down | other_up

const gestures: List<List<Touch>> = [
  [:card_down, :other_down, :slide, :card_up, :other_up],
  [:card_down, :other_down, :other_up, :slide, :card_up],
  [:card_down, :other_down, :card_up, :other_up],
  [:card_down, :slide, :other_down, :card_up, :other_up],
  [:card_down, :slide, :other_down, :other_up, :card_up],
  [:other_down, :card_down, :slide, :other_up, :card_up],
  [:other_down, :card_down, :other_up, :slide, :card_up],
  [:other_down, :card_down, :card_up, :other_up],
]

test "no gesture with two fingers is a move, and a swipe with one still is afterward" {
  set_time_limit(180s)
  gesture = each(gestures)
  tab = touch_card()
  tab.set_frame_rate(10)
  tab.finger_up()
  saved = tab.stored(:unsent, "diary")

  // The second finger is on the card, a control, or something that takes no touch.
  for index, other in [".held", ".to-left", ".peek", ".cart-right", ".status-line", ".lineup"] {
    for touch in gesture {
      match touch {
        :card_down => tab.finger_down(css(".held"), 60.0, 80.0)
        :slide => tab.finger_move(css(".hand"), if index % 2 == 0 { -30.0 } else { 150.0 }, 80.0)
        :card_up => tab.finger_up()
        :other_down => tab.finger_down(css(other), 30.0, 20.0, finger: 2)
        :other_up => tab.finger_up(finger: 2)
      }
    }

    wait(400ms)
    expect tab.stored(:unsent, "diary") == saved and tab.count(css(".held.aim-none")) == 1
  }

  tab.finger_down(css(".held"), 60.0, 80.0)
  tab.finger_move(css(".to-left"), 50.0, 60.0)
  tab.finger_up()
  expect tab.count(css(".cart-left .piece")) == 1
}

test "clicking a cart adds the card to it, if there's one in hand" {
  tab = open_fair_one()
  tab.click(css(".cart-right"))
  expect tab.count(css(".piece")) == 0
  tab.click("Draw a card")
  tab.double_click(css(".cart-right"))
  expect tab.count(css(".cart-right .piece")) == 1
}
