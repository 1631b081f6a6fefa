# Reviews

## 2027-01-08, of 1daf9d7

The built page was played in Chromium, by key, mouse and touch. There are two bugs, both after a
browser's crash. Nothing was wrong in the game's rules or in the ladder's notes.

### Bugs

In both, the browser is killed with SIGKILL and started again with the same profile. The wait of 7
seconds lets Chromium make its first write to the disk, as in test/crash.py.

**1. A move made just as the page opens after a crash erases saved play for good, with no warning.**

- *Input.* In a new profile, open `/?fair=1`, press D and ←, and wait 7 seconds. Bank, and deal each
  of the other four donkeys one card left and bank. The page says "Your best: 38 coins". Open
  `/?fair=2`, deal one card left and bank. Wait 10 seconds, and kill the browser. Open `/?fair=1`,
  and press D as soon as the stage appears, or hold D down while it loads.
- *Right answer.* Fair 1 is finished with 38 banked, fair 2 has 2, and the best score is 38.
  README.md says that the browser keeps these "even if it crashes". They had been kept: with a
  later press, all three come back.
- *What it did.* Fair 1 is back at Clover's second card with 0 banked, fair 2 starts afresh, and the
  best score is gone. A reload brings none of it back.
- *How likely.* The moment is short. The old position showed for about 40 ms after the first paint,
  and for about 300 ms with the processor slowed six times. Both tries that pressed D before it had
  gone lost the play, and a held D lost fair 1 and the best score too.

**2. After a crash, the page's plain address opens the wrong fair.**

- *Input.* In a new profile, open `/`, press D and ←, and wait 7 seconds. Choose New fair and Leave.
  Deal Clover and Biscuit one card left each and bank, and deal Plato one card left. Wait 30
  seconds, and kill the browser. Open `/`, as a bookmark would.
- *Right answer.* The second fair, at Plato, with 6 banked and a pot of 6. README.md says that your
  place is kept through a crash, and `/` resumes the latest fair after an ordinary quit.
- *What it did.* It opened the first fair, which had been left, at Clover with 0 banked. It was still
  there 5 seconds later, with no warning. After one move there, `/` opens that fair from then on. The
  second is still saved, but only its link opens it, and the page doesn't show its number anywhere.
- *Also.* If the only change before the wait was to turn the sound off, `/` deals a new random fair
  in place of the one that was being played. All four tries opened the wrong fair.

### For the owner to decide

README.md names each of these. They were tried, and could hurt a player.

- **Leaving a fair loses the way back to it.** The dialog asks only "Leave this fair unfinished?",
  and Back doesn't return to it. Someone who hadn't copied the link can't open it again.
- **A hunch alone can push out a fair with winnings.** Pressing H in each of twenty other fairs
  dropped one with 6 banked, with no warning.
- **One hunch in a second tab can then wipe that fair again.** Its first tab still showed the 6. A
  second tab dealt it afresh, and after H there, a reload of the first showed 0. That's "the last
  save wins", and neither tab says that they disagree.
- **A diary that lacks its last character loses every fair and the best score.** The page does warn.
- **Larger text breaks the hunch's slip on a narrow screen.** With the browser's font size at 20 and
  a window 320 wide, press H, D, P, ←, then H, D, ← twice, then H, D, P in fair 1. "By your hunch" is
  cut off, the carts' figures run into the card's, and "walks" falls out of the slip, dark red on
  dark green. At size 24 and 390 wide the first two happen too. At both, the page scrolls sideways.
- **In mid-round, the notes say less than the ticket does.** An undrawn card has no food, and "2
  apart" is often left out. That keeps the round's secret, and looks right to this reviewer.

### What else was tried

- Sixty whole fairs, with peeks, hunches, calls and reloads at random, against a separate model. In
  5,498 moves it agreed on the ears, walks, dots, odds, forecasts, offers, notes, purse, best score
  and Buridan's results.
- Every rung's note at seven sizes of screen from 320 by 256, with the ladder at the top, middle and
  bottom. Each was the right one and fitted, and none changed what's saved.
- Double clicks and taps on the game's and the dialogs' buttons at five sizes, fast and slow swipes,
  taps on dots, keys behind a dialog, odd numbers in the address, Back, and two tabs on one fair.
- Storage that's blocked or full, where the game goes on and says that it couldn't save.
- Six kinds of damage to the diary. Two that still read as a diary, a step taken out and a fair's
  number given twice, changed a fair with no warning. Only an edit by hand would make those.
- A tab from before hunches (b1a3579), left open beside a newer one. It didn't drop the fair that had
  a hunch, as README.md's limit says it would. It said that it couldn't save.
- Four slips planted in a copy: a rung that plays, a note that plays, a rung that saves, and a view
  that plays a copy of the round. The compiler refused each.

No real screen reader, real phone or other browser was tried.

## 2027-01-08, a second review, of db03a3f

This one looked where the first didn't: two fingers, high contrast, held keys, and tabs that save
together. It used the built page in Chromium, with touch and high contrast emulated. There are two
more bugs. The code hasn't changed, so the two above still stand.

### Bugs

**1. Pinching to zoom in on the card in hand plays it, and can lose the pot.**

- *Input.* On a touch screen of 390 by 664, open `/?fair=1`. Deal Clover and Biscuit one card left
  each and bank. Deal Plato four cards left, for a pot of 60, and draw. Put two fingers on the card,
  40 pixels apart and the left one first, and spread them sideways by 90 pixels each.
- *Right answer.* The page zooms, or nothing happens, and the card stays in hand. README.md gives a
  swipe as the gesture that adds a card. The same pinch on the meadow zooms the page, and the card's
  words are small enough to invite one.
- *What it did.* It didn't zoom. It added the card to the left: "Hee-haw! Plato chose the right
  stack, and you lost a pot of 60 coins." The right side was 100% safe, and a move can't be undone.
- *How likely.* It happened at all four sizes tried, from 360 to 768 wide, whenever each finger moved
  80 or 90 pixels. A pinch of 60 did nothing.

**2. In a high-contrast theme, the status line is blank and the notebook's dots mislead.**

- *Input.* Turn on forced colors, as Windows' contrast themes do. In Chromium's developer tools
  that's Rendering, "forced-colors: active". At 1366 by 768, open `/?fair=1`, and deal Clover five
  cards left and one right.
- *Right answer.* "The ears lean right, so that stack seems better. Bank, or draw again?" shows above
  the controls, and the forecast can be read. The four solid dots look solid, and the six hollow
  ones look hollow, as README.md describes them.
- *What it did.* The status line can't be seen at all, in the light theme or the dark one. Nor can
  "you lost a pot of 60 coins" after a walk. In the light theme, the forecast's "95%" is cream on
  white. In the dark one, hollow dots are filled bright white and solid ones are dim blue, so the
  ruled-out tastes look like the ones to pick. The legend's solid dot is missing in both.
- *Also.* The ladder no longer marks which cards are placed or which is next, and the row of donkeys
  doesn't mark the current one.

### For the owner to decide

- **Enter twice on "See the results" skips the results.** The second press lands on "Play another
  fair", even 100 ms after the first. The best score is kept, but only the finished fair's link shows
  its results again, and the address now has the new one. A double click or tap doesn't do this, and
  nor does a held Enter.
- **A screen reader isn't told which card was drawn.** After D, the only live text is "… Which side
  gets this card?", and after P no live text changes. The card and the odds do have names, but the
  player has to go and find them on every turn.
- **Two tabs on different fairs can erase each other's fair, if they save at the same instant.** With
  a script playing both at once, all six tries left one fair short or missing, with no warning.
  Taking turns lost nothing, even with no pause between the two, so one person is unlikely to meet
  it. README.md's "last save wins" speaks only of tabs that disagree.

### What else was tried

- A whole fair by Tab and Enter alone. Held Enter, Space, N and H, the letter keys with Ctrl, Alt and
  Meta, a capital D, and a Russian keyboard.
- Swipes that are short, mostly vertical, or that turn back or cross over, at two pixel densities,
  and keys pressed in the middle of a drag. Each placed the right card or none.
- Double taps where a dialog's button lies over the deck, Add left, Bank or Call it, found by
  measuring 21 sizes of screen. None made a move.
- A frozen tab and one that came back by Back, which both caught up. A reload straight after every
  move, and tabs opening and closing during play, which lost nothing.
- Two crashes in a row, with the fair opened by its link. A kill 50 ms or more after a move kept it.
  A kill at the very instant lost just that move.
- 1,500 hunches in one round. The diary grew to 93 KB, and the page still reopened within a second.
- The system's dark mode, and a browser with no IndexedDB or no sound.
- Buridan in 5,000 fairs across the range of numbers. He finished all 25,000 rounds, with no panic.

No real phone, Windows machine, screen reader or other browser was tried.
