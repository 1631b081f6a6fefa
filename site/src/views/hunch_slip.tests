import test_tabs { BrowserTab, css }
import ../playing { deal, dot, hunch_of, open_fair_one, open_touch_screen, text_of }

with test_tabs

const ruled_out = "Your hunch is ruled out."

fn figures(tab: BrowserTab) -> Text { text_of(tab, ".by-left p, .by-card, .by-right p") }

test "a hunch does the sums, is fixed while a card is in hand, and goes when it's ruled out" {
  set_time_limit(120s)
  tab = open_fair_one()
  deal(tab, "LL")
  expect figures(tab) == "" and tab.count(css(".hunch")) == 0
  tab.click(css(dot(0, -2, 2)))
  expect text_of(tab, ".hunch-tastes strong") == "By your hunch"
  expect text_of(tab, ".hunch-tastes > span") == "Hay 0 | Carrots −2 | Thistles +2"
  expect tab.count(css("{dot(0, -2, 2)} .hunch")) == 1 and tab.count(css(".dot .hunch")) == 1
  expect figures(tab) == "Left cart 0 | Right cart 0"

  tab.click("Draw a card")
  expect figures(tab) == "Left cart 0 | Add: 4 apart | Card −4 | Right cart 0 | Add: 4 apart"
  tab.click("Add left")
  expect figures(tab) == "Left cart −4 | Right cart 0"

  tab.click("Draw a card")
  held = "Left cart −4 | Add: 8 apart, walks | Card −4 | Right cart 0 | Add: 0 apart"
  expect figures(tab) == held and tab.is_disabled("Next hunch")
  tab.press("h")
  tab.click(css(dot(2, -1, -1)))
  tab.click(css(dot(0, -2, 2)))
  tab.reload()
  expect hunch_of(tab) == "0 −2 +2" and figures(tab) == held

  tab.click("Add left")
  expect text_of(tab, ".pot text") == "20" and tab.count(css("{dot(0, -2, 2)} .hollow")) == 1
  tab.click(css(dot(0, -2, 2)))
  tab.reload()
  expect tab.is_visible(ruled_out) and hunch_of(tab) == "" and tab.count(css(".hunch")) == 0
  tab.click("Draw a card")
  expect not tab.is_visible(ruled_out)
}

test "Next hunch steps through the solid dots and goes round, but just once with a card in hand" {
  set_time_limit(120s)
  tab = open_fair_one()
  deal(tab, "LL")
  var seen = List<Text>()
  for press in 0..12 {
    if press % 2 == 0 { tab.press("h") } else { tab.click("Next hunch") }
    seen.push(hunch_of(tab))
  }

  expect seen[..2] == ["−2 −1 +3", "−1 −2 +3"] and seen[10..] == ["+3 −1 −2", "−2 −1 +3"]
  tab.click(css(dot(-2, -1, 3)))
  expect hunch_of(tab) == "" and not tab.is_visible(ruled_out)
  for key in ["d", "h", "h"] { tab.press(key) }
  expect hunch_of(tab) == "−2 −1 +3"
}

test "a hunch stays marked once the round is over, and the next round starts with none" {
  tab = open_fair_one()
  for key in ["d", "left", "h", "b", "h"] { tab.press(key) }
  tab.click(css(each(dot(-2, -2, -2), dot(2, -1, -1))))
  expect tab.count(css("{dot(-2, -2, -2)} .hunch")) == 1 and tab.count(css(".dot .hunch")) == 1
  tab.press("n")
  expect hunch_of(tab) == "" and tab.count(css(".hunch")) == 0
}

test "two tabs keep in step on a hunch" {
  (first, second) = (open_fair_one(), open_fair_one())
  first.press("h")
  second.press("h")
  expect hunch_of(first) == "−2 −2 −1" and hunch_of(second) == "−2 −2 −1"
  first.click(css(dot(-2, -2, -1)))
  expect hunch_of(second) == ""
}

test "a small phone shows Next hunch without scrolling, and a tap chooses or clears a dot" {
  set_time_limit(120s)
  tab = open_touch_screen(320, 568)
  button = tab.bounding_box("Next hunch")
  expect button.y + button.height <= 568.0
  tab.tap(css(dot(1, 0, 3)))
  expect hunch_of(tab) == "+1 0 +3"
  tab.tap(css(dot(1, 0, 3)))
  expect hunch_of(tab) == ""
}
