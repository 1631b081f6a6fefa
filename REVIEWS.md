# Reviews

## 2027-01-08, of 1daf9d7

The built page was played in Chromium, by key, mouse and touch. There are two bugs, both after a
browser's crash. Nothing was wrong in the game's rules or in the ladder's notes.

### Bugs

In both, the browser is killed with SIGKILL and started again with the same profile. The wait of 7
seconds lets Chromium make its first write to the disk, as in test/crash.py.

**1. A move made just as the page opens after a crash erases saved play for good, with no warning.**

- *Input.* In a new profile, open `/?fair=1`, press D and ←, and wait 7 seconds. Bank, and deal each
  of the other four donkeys one card left and bank. The page says "Your best: 38 coins". Open
  `/?fair=2`, deal one card left and bank. Wait 10 seconds, and kill the browser. Open `/?fair=1`,
  and press D as soon as the stage appears, or hold D down while it loads.
- *Right answer.* Fair 1 is finished with 38 banked, fair 2 has 2, and the best score is 38.
  README.md says that the browser keeps these "even if it crashes". They had been kept: with a
  later press, all three come back.
- *What it did.* Fair 1 is back at Clover's second card with 0 banked, fair 2 starts afresh, and the
  best score is gone. A reload brings none of it back.
- *How likely.* The moment is short. The old position showed for about 40 ms after the first paint,
  and for about 300 ms with the processor slowed six times. Both tries that pressed D before it had
  gone lost the play, and a held D lost fair 1 and the best score too.

**2. After a crash, the page's plain address opens the wrong fair.**

- *Input.* In a new profile, open `/`, press D and ←, and wait 7 seconds. Choose New fair and Leave.
  Deal Clover and Biscuit one card left each and bank, and deal Plato one card left. Wait 30
  seconds, and kill the browser. Open `/`, as a bookmark would.
- *Right answer.* The second fair, at Plato, with 6 banked and a pot of 6. README.md says that your
  place is kept through a crash, and `/` resumes the latest fair after an ordinary quit.
- *What it did.* It opened the first fair, which had been left, at Clover with 0 banked. It was still
  there 5 seconds later, with no warning. After one move there, `/` opens that fair from then on. The
  second is still saved, but only its link opens it, and the page doesn't show its number anywhere.
- *Also.* If the only change before the wait was to turn the sound off, `/` deals a new random fair
  in place of the one that was being played. All four tries opened the wrong fair.

### For the owner to decide

README.md names each of these. They were tried, and could hurt a player.

- **Leaving a fair loses the way back to it.** The dialog asks only "Leave this fair unfinished?",
  and Back doesn't return to it. Someone who hadn't copied the link can't open it again.
- **A hunch alone can push out a fair with winnings.** Pressing H in each of twenty other fairs
  dropped one with 6 banked, with no warning.
- **One hunch in a second tab can then wipe that fair again.** Its first tab still showed the 6. A
  second tab dealt it afresh, and after H there, a reload of the first showed 0. That's "the last
  save wins", and neither tab says that they disagree.
- **A diary that lacks its last character loses every fair and the best score.** The page does warn.
- **Larger text breaks the hunch's slip on a narrow screen.** With the browser's font size at 20 and
  a window 320 wide, press H, D, P, ←, then H, D, ← twice, then H, D, P in fair 1. "By your hunch" is
  cut off, the carts' figures run into the card's, and "walks" falls out of the slip, dark red on
  dark green. At size 24 and 390 wide the first two happen too. At both, the page scrolls sideways.
- **In mid-round, the notes say less than the ticket does.** An undrawn card has no food, and "2
  apart" is often left out. That keeps the round's secret, and looks right to this reviewer.

### What else was tried

- Sixty whole fairs, with peeks, hunches, calls and reloads at random, against a separate model. In
  5,498 moves it agreed on the ears, walks, dots, odds, forecasts, offers, notes, purse, best score
  and Buridan's results.
- Every rung's note at seven sizes of screen from 320 by 256, with the ladder at the top, middle and
  bottom. Each was the right one and fitted, and none changed what's saved.
- Double clicks and taps on the game's and the dialogs' buttons at five sizes, fast and slow swipes,
  taps on dots, keys behind a dialog, odd numbers in the address, Back, and two tabs on one fair.
- Storage that's blocked or full, where the game goes on and says that it couldn't save.
- Six kinds of damage to the diary. Two that still read as a diary, a step taken out and a fair's
  number given twice, changed a fair with no warning. Only an edit by hand would make those.
- A tab from before hunches (b1a3579), left open beside a newer one. It didn't drop the fair that had
  a hunch, as README.md's limit says it would. It said that it couldn't save.
- Four slips planted in a copy: a rung that plays, a note that plays, a rung that saves, and a view
  that plays a copy of the round. The compiler refused each.

No real screen reader, real phone or other browser was tried.
