// Helpers for the page's tests, which mostly play fair 1. Its first donkey, Clover, has a patience
// of 7, and values hay at 2, carrots at -1 and thistles at -1. These are Clover's cards.
//
//   Card       1   2   3   4   5   6   7   8   9  10
//   Hay        0   1   0   1   0   0   1   4   2   6
//   Carrots    1   0   2   2   1   1   2   2   4   2
//   Thistles   0   1   0   0   2   3   2   0   1   0
//   Worth     -1   1  -2   0  -3  -4  -2   6  -1  10
import test_tabs { BrowserTab, css, open_blank_tab, wait }
import ./stacks { Side }
import ./words { signed }

// A test's page always draws these numbers first.
pub const random_numbers = [601_809, 546_366]

// The sound is off, since a test that makes any has to run in Chromium, which is much slower.
fn visit_quietly(tab: BrowserTab, number: Int) {
  tab.store(:local, "sound", "false")
  tab.visit("/?fair={number}")
}

pub fn open_fair(number: Int, browser: Str = "tab") -> BrowserTab {
  tab = open_blank_tab(browser: browser)
  visit_quietly(tab, number)
  tab
}

pub fn open_fair_one(browser: Str = "tab") -> BrowserTab { open_fair(1, browser: browser) }

// Opens fair 1 on a touch screen of this size. With fewer frames, a test that waits is quicker.
pub fn open_touch_screen(width: Int, height: Int, frame_rate: Int = 60) -> BrowserTab {
  tab = open_blank_tab()
  tab.add_touch_screen()
  tab.resize(width, height)
  visit_quietly(tab, 1)
  tab.set_frame_rate(frame_rate)
  tab
}

// The deck, Add left, Add right, Bank the pot, Call it and Next hunch.
pub const controls = ".deck, .side-button, .bank, .call, .next-hunch"

// "LLR" is left, left and right. A side's name is also the name of its key.
pub fn sides_of(letters: Str) -> List<Side> {
  letters.bytes.map(letter => if letter == 'L' { Side.left } else { Side.right })
}

pub fn button_for(side: Side) -> Text { css(".to-{side.name}") }

// Draws a card for each letter, and adds it to that side.
pub fn deal(tab: BrowserTab, letters: Str) {
  for side in sides_of(letters) {
    tab.click("Draw a card")
    tab.click(button_for(side))
  }
}

// A selector for the notebook's dot with these tastes.
pub fn dot(hay: Int, carrots: Int, thistles: Int) -> Text {
  "[data-tip=\"Hay {signed(hay)}, carrots {signed(carrots)}, thistles {signed(thistles)}\"]"
}

// The hunch's three values as the stage shows them, or nothing if there's none.
pub fn hunch_of(tab: BrowserTab) -> Text {
  tab.texts(css(".hunch-tastes > span")).map(taste => "{taste.cut_last(' ').1 else ""}").join(" ")
}

// Takes a moment over a round's verdict, and then leaves it.
pub fn leave_verdict(tab: BrowserTab) {
  wait(500ms)
  tab.click(css(".onward button"))
}

pub fn text_of(tab: BrowserTab, selector: Str) -> Text { tab.texts(css(selector)).join(" | ") }

// How far across the window an element's middle is.
pub fn middle_of(tab: BrowserTab, selector: Str) -> F64 {
  box = tab.bounding_box(css(selector))
  box.x + box.width / 2.0
}

// In fair 1 these bank 110, 60, 36 and 150, and then Duchess walks. That's 356 to Buridan's 452, so
// they beat him only with a call in the first round.
pub const bold_sides: List<Text> = ["LLLLRLRRRL", "LLLLL", "LRL", "LLLLR", "LLR"]

// Deals each donkey its cards, banks if it's still there, and goes on, which after the fifth opens
// the results. In as many rounds as `calls` says, from the first, it calls the first solid dot
// instead.
pub fn play_fair(tab: BrowserTab, rounds: [Text], calls: Int = 0) {
  for index, letters in rounds {
    deal(tab, letters)
    if index < calls {
      tab.click("Next hunch")
      tab.click("Call it")
    }

    if tab.is_visible("Bank the pot") { tab.click("Bank the pot") }
    leave_verdict(tab)
  }
}
