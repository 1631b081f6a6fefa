import test_tabs { BrowserTab, css }
import ../playing { deal, leave_verdict, open_fair_one, text_of }

with test_tabs

fn rung(number: Int) -> Text { css(".ladder li:nth-child({number}) button") }

fn shown_note(tab: BrowserTab) -> Text { text_of(tab, ".note") }

fn note_of(tab: BrowserTab, number: Int) -> Text {
  tab.hover(rung(number))
  shown_note(tab)
}

fn all_notes(tab: BrowserTab) -> List<Text> { List.filled_by(10, index => note_of(tab, index + 1)) }

fn pass_donkeys(tab: BrowserTab, count: Int) {
  for _ in 0..count {
    deal(tab, "L")
    tab.click("Bank the pot")
    leave_verdict(tab)
  }
}

test "a banked round has a note for every card, after a reload and in a second tab too" {
  set_time_limit(120s)
  tab = open_fair_one()
  deal(tab, "LLLL")
  tab.click("Bank the pot")
  notes = all_notes(tab)
  expect notes[0] == "Card 1: 1 carrot. Added left. Odds were 100% left, 100% right. 1 apart."
  expect notes[3]
    == "Card 4: 1 hay, 2 carrots. Added left. Odds were 82% left, 100% right. 2 apart."
  expect notes[4] == "Card 5: 1 carrot, 2 thistles."
  expect notes[9] == "Card 10: 6 hay, 2 carrots."
  tab.reload()
  expect all_notes(tab) == notes and all_notes(open_fair_one()) == notes
}

test "peeks, a hunch and a call make no difference to the notes, whose odds are the peeks'" {
  set_time_limit(120s)
  (plain, tab) = (open_fair_one(browser: "plain"), open_fair_one())
  deal(plain, "LLLL")
  plain.click("Bank the pot")
  notes = all_notes(plain)
  for index in 0..4 {
    for key in ["d", "p"] { tab.press(key) }
    odds = tab.texts(css(".chance")).map(chance => chance.replace(" safe", ""))
    expect notes[index].contains("Odds were {odds[0]} left, {odds[1]} right.")
    tab.press("left")
  }

  for key in ["h", "c"] { tab.press(key) }
  expect tab.count(css(".your-call")) == 1 and all_notes(tab) == notes
}

test "a bad choice shows in the note of the card that lost" {
  set_time_limit(120s)
  tab = open_fair_one()
  pass_donkeys(tab, 2)
  deal(tab, "LLLLL")
  expect tab.texts(rung(5)) == ["lost"] and text_of(tab, ".ladder .lost") == "lost"
  expect note_of(tab, 5)
    == "Card 5: 1 hay, 2 thistles. Added left. Odds were 43% left, 100% right. 8 apart."
  expect note_of(tab, 6) == "Card 6: 1 hay, 3 carrots."
}

test "so does bad luck" {
  set_time_limit(120s)
  tab = open_fair_one()
  pass_donkeys(tab, 4)
  deal(tab, "LRR")
  expect note_of(tab, 3)
    == "Card 3: 2 thistles. Added right. Odds were 57% left, 63% right. 5 apart."
}

test "an open note follows the round on the stage, and its rung keeps the focus" {
  set_time_limit(120s)
  (tab, other) = (open_fair_one(), open_fair_one())
  player = each(tab, other)
  placed = "Card 1: 1 carrot. Added left. Odds were 100% left, 100% right."
  tab.focus(rung(1))
  expect shown_note(tab) == "Card 1."
  for (key, expected) in [
    ("d", "Card 1: 1 carrot."),
    ("left", placed[..]),
    ("b", "{placed} 1 apart."[..]),
    ("n", "Card 1."),
  ] {
    player.press(key)
    expect shown_note(tab) == expected and tab.is_focused(rung(1))
  }
}

test "a note goes when the pointer or the focus leaves its rung, or at Escape" {
  set_time_limit(120s)
  tab = open_fair_one()
  expect note_of(tab, 2) == "Card 2."
  tab.hover("Draw a card")
  expect shown_note(tab) == ""
  tab.focus(rung(10))
  tab.press("escape")
  expect shown_note(tab) == ""
  tab.press("enter")
  expect shown_note(tab) == "Card 10."
  tab.press("tab")
  expect shown_note(tab) == ""
}
