import random
import test_tabs { BoundingBox, BrowserTab, css, wait }
import ../playing { button_for, controls, deal, open_fair, open_fair_one, sides_of, text_of }

with test_tabs

fn expect_controls_at(tab: BrowserTab, start: [BoundingBox]) {
  wait(500ms)
  boxes = tab.bounding_boxes(css(controls))
  expect boxes.size == 6
  for index, box in boxes {
    was = start[index]
    expect (box.x - was.x).abs() <= 1.0 and (box.width - was.width).abs() <= 1.0
    expect (box.y - was.y).abs() <= 1.0 and (box.height - was.height).abs() <= 1.0
  }
}

test "the controls keep their places through ten cards, a peek and hunches" {
  set_time_limit(120s)
  tab = open_fair_one()
  tab.set_frame_rate(4)
  tab.resize(each(320, 390, 620, 1000, 1024, 1366), 800)
  start = tab.bounding_boxes(css(controls))
  for index, side in sides_of("LLLLLRLLRR") {
    var buttons: List<Text> = ["Draw a card"]
    if index < 3 { buttons.insert(0, "Next hunch") }
    if index == 1 { buttons.push("Peek at odds") }
    buttons.push(button_for(side))
    for button in buttons {
      tab.click(button)
      expect_controls_at(tab, start)
    }
  }

  expect text_of(tab, ".pot text") == "108"
}

test "at 1366 by 768 the whole stage shows without scrolling" {
  set_time_limit(120s)
  tab = open_fair_one()
  tab.set_frame_rate(4)
  tab.resize(1366, 768)
  for key in ["h", "d", "p", "left", each("b", "c")] {
    tab.press(key)
    wait(1s)
    stage = tab.bounding_box(css(".stage"))
    expect stage.y >= 0.0 and stage.y + stage.height <= 768.0
  }
}

test "no control moves for a pointer that rests on it or presses it, or a card that's dragged" {
  set_time_limit(120s)
  tab = open_fair_one()
  tab.set_frame_rate(4)
  start = tab.bounding_boxes(css(controls))
  for button in [".next-hunch", ".deck", ".to-left", ".deck", ".to-right", ".call", ".bank"] {
    tab.hover(css(button))
    expect_controls_at(tab, start)
    tab.pointer_down()
    expect_controls_at(tab, start)
    if button is ".call" | ".bank" { tab.point_at(css(".commentary"), 0.0, 0.0) }
    tab.pointer_up()
  }

  tab.press("d")
  wait(1s)
  tab.hover(css(".held"))
  tab.pointer_down()
  for side in ["left", "right"] {
    tab.point_at(css(".to-{side}"), 70.0, 60.0)
    expect tab.count(css(".held.aim-{side}")) == 1
    expect_controls_at(tab, start)
  }
}

// What a screen reader reads out whenever it changes.
const live_regions = "[role=status], [role=alert], [aria-live]"

// Presses a key, and returns the texts that it brought to those regions.
fn announced_after(tab: BrowserTab, key: Str) -> Text {
  before = tab.texts(css(live_regions))
  tab.press(key)
  tab.texts(css(live_regions)).filter(text => not before.has(text)).join(" ")
}

test "a draw announces the card, and a peek its odds, and neither moves the focus or a control" {
  set_time_limit(120s)
  tab = open_fair_one()
  deal(tab, "LLL")
  wait(500ms)
  start = tab.bounding_boxes(css(controls))
  drawn = announced_after(tab, "d")
  expect drawn.contains("1 hay, 2 carrots") and not drawn.contains("%")
  expect tab.is_focused(css(".to-left"))
  expect_controls_at(tab, start)

  expect announced_after(tab, "p") == "Left is 82% safe, and right is 100% safe."
  expect tab.is_focused(css(".to-left"))
  expect_controls_at(tab, start)
}

// Each figure that has a percent sign, in order.
fn percentages(text: Str) -> List<Text> {
  text.words().list().filter(word => word.contains("%")).map(word => "{word.cut('%').0}")
}

test "every move is announced, with any card or odds that it shows, and no others" {
  set_time_limit(120s)
  seed = each(1..=6)
  var rng = random.new(seed)
  keys = ["d", "d", "d", "p", "p", "left", "right", "h", "b", "c", "n"]
  tab = open_fair(seed)
  for _ in 0..80 {
    saved = tab.stored(:unsent, "diary")
    (old_card, old_odds) = (text_of(tab, ".face p"), text_of(tab, ".chance"))
    news = announced_after(tab, keys[rng.below(keys.size)])
    (card, odds) = (text_of(tab, ".face p"), text_of(tab, ".chance"))
    expect news.is_empty() == (tab.stored(:unsent, "diary") == saved)
    expect card == old_card or news.contains(card)
    expect odds == old_odds or percentages(news) == percentages(odds)

    // The status regions keep nothing that the screen lacks. The hunch's figures are on it.
    standing = text_of(tab, "[role=status]")
    expect percentages(standing) == percentages(odds)
    unshown = if card.is_empty() { standing } else { standing.replace(card, "") }
    expect not ["hay", "carrot", "thistle"].any(food => unshown.contains(food))
  }
}
