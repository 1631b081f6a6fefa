// What the page makes of a diary that it can't wholly read.
import json
import test_tabs { BrowserTab, TabStorageArea, css, wait }
import ./diary { draw_diary }
import ./fair { Fair }
import ./playing { controls, deal, open_fair, text_of }

with test_tabs

const warning = "Some saved play couldn’t be read."
const draw_and_add_left = `{"move":"draw"},{"move":{"place":"left"}}`

// This leaves a pot of 6.
const good_fair = "\{\"number\":1,\"steps\":[{draw_and_add_left},{draw_and_add_left}]}"
const bad_fair = "\{\"number\":4242,\"steps\":[{draw_and_add_left},\{\"move\":\"dance\"}]}"

fn diary_of(fairs: [Text], best: Str = "70") -> Text {
  "\{\"fairs\":[{fairs.join(",")}],\"best\":{best}}"
}

// The earlier version of the page kept its diary in :local.
fn open_with(diary: Str?, area: TabStorageArea = :unsent, address: Str = "/?fair=1") -> BrowserTab {
  // A test can't store in :unsent until a page is open.
  tab = open_fair(2)
  tab.store(area, "diary", diary)
  tab.visit(address)
  tab
}

fn pot_and_best(tab: BrowserTab) -> Text { text_of(tab, ".pot text, .best") }

test "a fair that can't be read is dealt afresh, and costs no other fair or the best score" {
  tab = open_with(diary_of([good_fair, bad_fair]), area: each(:unsent, :local))
  expect pot_and_best(tab) == "6 | Your best: 70 coins" and tab.is_visible(warning)
  tab.visit("/?fair=4242")
  expect pot_and_best(tab) == "0 | Your best: 70 coins"
  expect text_of(tab, ".tally") == "216 of 216 tastes fit the ears"
}

test "the next save keeps what could be read, and the warning doesn't come again" {
  tab = open_with(diary_of([good_fair, bad_fair]), area: each(:unsent, :local))
  deal(tab, "L")
  tab.reload()
  expect pot_and_best(tab) == "12 | Your best: 70 coins" and not tab.is_visible(warning)
}

test "an address with no number opens the latest fair that can be read" {
  tab = open_with(diary_of([good_fair, each("null", `{"number":0,"steps":[]}`)]), address: "/")
  expect tab.address() == "/?fair=1"
  expect pot_and_best(tab) == "6 | Your best: 70 coins" and tab.is_visible(warning)
}

test "a best score that can't be read costs no fair" {
  tab = open_with(diary_of([good_fair], best: `"lots"`))
  expect pot_and_best(tab) == "6" and tab.is_visible(warning)
}

test "a list of fairs that can't be read doesn't cost the best score" {
  tab = open_with(`{"fairs":"hee-haw","best":70}`)
  expect pot_and_best(tab) == "0 | Your best: 70 coins" and tab.is_visible(warning)
}

test "text that's no diary at all starts afresh, with a warning until the next save" {
  set_time_limit(120s)
  tab = open_with(each("hee-haw", "", "null"), area: each(:unsent, :local))
  expect pot_and_best(tab) == "0" and tab.is_visible(warning)
  deal(tab, "L")
  tab.reload()
  expect pot_and_best(tab) == "2" and not tab.is_visible(warning)
}

test "the warning covers no control, leaves the keys working, and goes by itself" {
  set_time_limit(120s)
  tab = open_with("hee-haw")
  tab.set_frame_rate(4)
  wait(1s)
  for (width, height) in [(320, 568), (390, 664), (800, 600), (1000, 600), (1366, 768)] {
    tab.resize(width, height)
    notice = tab.bounding_box(css(".toast"))
    expect not tab.bounding_boxes(css(controls)).any(box => box.overlaps(notice))
  }

  tab.press("d")
  expect text_of(tab, ".face p") == "1 carrot" and tab.is_visible(warning)
  wait(10s)
  expect not tab.is_visible(warning)
}

test "there's no warning without a diary" {
  tab = open_with(none)
  expect pot_and_best(tab) == "0" and tab.count(css(".toast")) == 0
}

test "there's no warning about a diary with nothing wrong" {
  tab = open_with(diary_of([good_fair]), area: each(:unsent, :local))
  expect pot_and_best(tab) == "6 | Your best: 70 coins" and tab.count(css(".toast")) == 0
}

test "an earlier version's diary stands in for one that's no diary at all" {
  tab = open_with(diary_of([good_fair]), area: :local)
  tab.store(:unsent, "diary", "hee-haw")
  tab.reload()
  expect pot_and_best(tab) == "6 | Your best: 70 coins" and tab.is_visible(warning)
}

test "whatever is damaged, the next save has all the rest, and the page warns only of a loss" {
  set_time_limit(120s)
  seed = each(0..20)
  drawn = draw_diary(seed)
  tab = open_with(drawn.text, area: if seed % 2 == 0 { :unsent } else { :local })
  expect tab.is_visible(warning) == drawn.is_damaged

  tab.click("Draw a card")
  var played = Fair(1), expected = drawn.readable
  played.play(:move(:draw))
  expected.record(played)
  expect tab.stored(:unsent, "diary") == json.encode(expected)
}
