import test_tabs { BrowserTab, css, wait }
import ../playing { controls, deal, open_fair_one, open_touch_screen, play_fair, sides_of, text_of }

with test_tabs

fn rung(number: Int) -> Text { css(".ladder li:nth-child({number}) button") }

fn shown_note(tab: BrowserTab) -> Text { text_of(tab, ".note") }

fn note_of(tab: BrowserTab, number: Int) -> Text {
  tab.hover(rung(number))
  shown_note(tab)
}

fn all_notes(tab: BrowserTab) -> List<Text> { List.filled_by(10, index => note_of(tab, index + 1)) }

test "a banked round has a note for every card, after a reload and in a second tab too" {
  set_time_limit(120s)
  tab = open_fair_one()
  deal(tab, "LLLL")
  tab.click("Bank the pot")
  notes = all_notes(tab)
  expect notes[0] == "Card 1: 1 carrot. Added left. Odds were 100% left, 100% right. 1 apart."
  expect notes[3]
    == "Card 4: 1 hay, 2 carrots. Added left. Odds were 82% left, 100% right. 2 apart."
  expect notes[4] == "Card 5: 1 carrot, 2 thistles."
  expect notes[9] == "Card 10: 6 hay, 2 carrots."
  tab.reload()
  expect all_notes(tab) == notes and all_notes(open_fair_one()) == notes
}

test "peeks, a hunch and a call make no difference to the notes, whose odds are the peeks'" {
  set_time_limit(120s)
  (plain, tab) = (open_fair_one(browser: "plain"), open_fair_one())
  deal(plain, "LLLL")
  plain.click("Bank the pot")
  notes = all_notes(plain)
  for index in 0..4 {
    for key in ["d", "p"] { tab.press(key) }
    odds = tab.texts(css(".chance")).map(chance => chance.replace(" safe", ""))
    expect notes[index].contains("Odds were {odds[0]} left, {odds[1]} right.")
    tab.press("left")
  }

  for key in ["h", "c"] { tab.press(key) }
  expect tab.count(css(".your-call")) == 1 and all_notes(tab) == notes
}

test "a bad choice shows in the note of the card that lost" {
  set_time_limit(120s)
  tab = open_fair_one()
  play_fair(tab, ["L", "L"])
  deal(tab, "LLLLL")
  expect tab.texts(rung(5)) == ["lost"] and text_of(tab, ".ladder .lost") == "lost"
  expect note_of(tab, 5)
    == "Card 5: 1 hay, 2 thistles. Added left. Odds were 43% left, 100% right. 8 apart."
  expect note_of(tab, 6) == "Card 6: 1 hay, 3 carrots."
}

test "so does bad luck" {
  set_time_limit(120s)
  tab = open_fair_one()
  play_fair(tab, ["L", "L", "L", "L"])
  deal(tab, "LRR")
  expect note_of(tab, 3)
    == "Card 3: 2 thistles. Added right. Odds were 57% left, 63% right. 5 apart."
}

test "an open note follows the round on the stage, and its rung keeps the focus" {
  set_time_limit(120s)
  (tab, other) = (open_fair_one(), open_fair_one())
  player = each(tab, other)
  placed = "Card 1: 1 carrot. Added left. Odds were 100% left, 100% right."
  tab.focus(rung(1))
  expect shown_note(tab) == "Card 1."
  for (key, expected) in [
    ("d", "Card 1: 1 carrot."),
    ("left", placed[..]),
    ("b", "{placed} 1 apart."[..]),
    ("n", "Card 1."),
  ] {
    player.press(key)
    expect shown_note(tab) == expected and tab.is_focused(rung(1))
  }
}

test "a note goes when the pointer or the focus leaves its rung, or at Escape" {
  set_time_limit(120s)
  tab = open_fair_one()
  expect note_of(tab, 2) == "Card 2."
  tab.hover("Draw a card")
  expect shown_note(tab) == ""
  tab.focus(rung(10))
  tab.press("escape")
  expect shown_note(tab) == ""
  tab.press("enter")
  expect shown_note(tab) == "Card 10."
  tab.press("tab")
  expect shown_note(tab) == ""
}

test "a screen reader is told each rung's pay, and then its note" {
  set_time_limit(120s)
  tab = open_fair_one()
  deal(tab, "LL")
  for index, shown in all_notes(tab) {
    expect tab.name_of(rung(index + 1)) == "+{2 * (index + 1)}. {shown}"
  }
}

test "pointing at a rung, tapping it or reaching it with Tab shows its note, and does no more" {
  set_time_limit(120s)
  tab = open_touch_screen(each(320, 1366), 1000, frame_rate: 4)
  for key in ["h", "d", "left", "d", "left"] { tab.press(key) }
  wait(1s)
  (places, saved) = (tab.bounding_boxes(css(controls)), tab.stored(:unsent, "diary"))
  expect saved is not none
  for way in ["point", "tap", "tab"] {
    match way {
      "point" => tab.hover(rung(2))
      "tap" => tab.tap(rung(2))
      else => {
        tab.focus("Next hunch")
        for key in ["tab", "tab", "enter", "space"] { tab.press(key) }
      }
    }

    wait(1s)
    expect shown_note(tab)
      == "Card 2: 1 hay, 1 thistle. Added left. Odds were 100% left, 99% right. 0 apart."
    expect text_of(tab, ".pot text") == "6" and text_of(tab, ".ladder [aria-current]") == "+6"
    expect text_of(tab, ".purse strong") == "0" and tab.is_visible("Your hunch is ruled out.")
    expect tab.bounding_boxes(css(controls)) == places and tab.stored(:unsent, "diary") == saved
    tab.tap(css(".status-line"))
    expect shown_note(tab) == ""
  }
}

fn expect_note_within(tab: BrowserTab, width: F64, height: F64) {
  wait(500ms)
  box = tab.bounding_box(css(".note"))
  expect 0.0 <= box.x
    and box.x + box.width <= width
    and 0.0 <= box.y
    and box.y + box.height <= height
  expect not tab.overflows_horizontally(css("html, #rung-note, .note"))
  expect tab.bounding_box(css("#rung-note")).height >= box.height
}

test "on the narrowest phone, a tap shows the whole of any rung's note" {
  set_time_limit(120s)
  tab = open_touch_screen(320, 568, frame_rate: 4)
  deal(tab, "LLLLLRLLRR")
  tab.click("Bank the pot")
  var notes = List<Text>()
  for number in 1..=10 {
    tab.tap(rung(number))
    expect_note_within(tab, 320.0, 568.0)
    notes.push(shown_note(tab))
  }

  expect notes[0] == "Card 1: 1 carrot. Added left. Odds were 100% left, 100% right. 1 apart."
  expect notes[5]
    == "Card 6: 1 carrot, 3 thistles. Added right. Odds were 71% left, 71% right. 1 apart."
  expect notes[9]
    == "Card 10: 6 hay, 2 carrots. Added right. Odds were 0% left, 100% right. 6 apart."
}

test "a note stays on the screen when Tab scrolls to its rung, and as it grows" {
  set_time_limit(120s)
  tab = open_touch_screen(320, 568, frame_rate: 4)
  tab.focus("Next hunch")
  for _ in 0..10 { tab.press("tab") }
  expect shown_note(tab) == "Card 10."
  expect_note_within(tab, 320.0, 568.0)
  for side in sides_of("LLLLLRLLRR") {
    for key in ["d", side.name] { tab.press(key) }
  }

  expect shown_note(tab).ends_with("6 apart.")
  expect_note_within(tab, 320.0, 568.0)
}

test "a tap on a note closes it, and doesn't press the button that it covers" {
  set_time_limit(120s)
  tab = open_touch_screen(320, 568, frame_rate: 4)
  for key in ["d", "left", "d", "left", "h"] { tab.press(key) }
  tab.tap(rung(2))
  wait(1s)
  (cover, call) = (tab.bounding_box(css(".note")), tab.bounding_box("Call it"))
  expect cover.overlaps(call) and not tab.is_disabled("Call it")
  tab.finger_down(
    css(".note"),
    call.x + call.width / 2.0 - cover.x,
    call.y + call.height / 2.0 - cover.y,
  )
  wait(100ms)
  tab.finger_up()
  wait(1s)
  expect shown_note(tab) == "" and text_of(tab, ".purse strong") == "0"
}

test "Escape closes the help that was opened from a rung" {
  set_time_limit(120s)
  tab = open_fair_one()
  if each(true, false) { tab.hover(rung(1)) } else { tab.focus(rung(1)) }
  tab.press("?")
  wait(1s)
  expect tab.has_text(css("dialog"), "a rung of the ladder") and shown_note(tab) == ""
  tab.press("escape")
  expect tab.count(css("dialog[open]")) == 0
}
