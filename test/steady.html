<!doctype html>
<title>Steady</title>
<body>
<script type="module">
import { eraseStorage, nextFrame, openFair, report } from "./playing.js";

// Each of fair 1's donkeys stays for these cards.
const rounds = ["LLLLLRLLRR", "LLLLL", "LRL", "LLLLR", "LL"];

const keysFor = sides =>
  [...sides].flatMap(side => ["d", "p", side === "L" ? "ArrowLeft" : "ArrowRight"]);

const boxesOf = (frame, selector) =>
  [...frame.contentDocument.querySelectorAll(selector)].map(it => it.getBoundingClientRect());

const controlsOf = frame => boxesOf(frame, ".deck, .side-button, .bank");

function resize(frame, width, height) {
  frame.style = `width: ${width}px; height: ${height}px; border: 0`;
}

function expectControlsAt(frame, start, when) {
  const boxes = controlsOf(frame);
  if (boxes.length !== 4) throw new Error(`${when}: there are ${boxes.length} controls`);
  boxes.forEach((box, index) => {
    for (const edge of ["left", "top", "right", "bottom"]) {
      const moved = box[edge] - start[index][edge];
      if (Math.abs(moved) > 1) throw new Error(`${when}: control ${index}'s ${edge} moved by ${moved}`);
    }
  });
}

// A button holds its own words. The others stay on the stage, clear of the controls and the ladder.
function expectRoomForText(frame, when) {
  for (const button of frame.contentDocument.querySelectorAll(".side-button, .bank, .peek")) {
    if (button.scrollWidth > button.clientWidth || button.scrollHeight > button.clientHeight) {
      throw new Error(`${when}: "${button.textContent}" spills out of its button`);
    }
  }

  const [stage] = boxesOf(frame, ".stage");
  const others = [...controlsOf(frame), ...boxesOf(frame, ".ladder")];
  for (const element of frame.contentDocument.querySelectorAll(".commentary, .advice")) {
    const words = frame.contentDocument.createRange();
    words.selectNodeContents(element);
    for (const { left, top, right, bottom } of words.getClientRects()) {
      const collides = box => left < box.right && box.left < right && top < box.bottom && box.top < bottom;
      if (left < stage.left || right > stage.right || others.some(collides)) {
        throw new Error(`${when}: there's no room for "${element.textContent}"`);
      }
    }
  }
}

// Each round tries different widths, after every move.
async function tryWidths() {
  const { frame, press } = await openFair(1);
  for (const [round, sides] of rounds.entries()) {
    const starts = new Map();
    for (let width = 320 + 9 * round; width < 1450; width += 45) {
      resize(frame, width, 800);
      starts.set(width, controlsOf(frame));
    }

    for (const [move, key] of keysFor(sides).entries()) {
      await press(key);
      for (const [width, start] of starts) {
        const when = `round ${round + 1}, move ${move + 1}, ${width} wide`;
        resize(frame, width, 800);
        expectControlsAt(frame, start, when);
        expectRoomForText(frame, when);
      }
    }

    for (const key of ["b", "n"]) await press(key);
  }
}

// A scrolled page shifts if it gets shorter, or if the browser follows something that has moved.
async function tryScrolled() {
  const sizes = [[320, 568], [390, 1100], [620, 1000], [768, 900], [1000, 600], [1366, 600]];
  for (const [width, height] of sizes) {
    for (const target of [".commentary", ".deck", "footer"]) {
      await eraseStorage();
      const { frame, press, find, close } = await openFair(1);
      resize(frame, width, height);
      for (const [move, key] of keysFor(rounds[0]).entries()) {
        frame.contentWindow.scrollBy(0, (await find(target)).getBoundingClientRect().top);
        await nextFrame();
        const start = controlsOf(frame);
        await press(key);
        expectControlsAt(frame, start, `move ${move + 1}, ${width} by ${height}, at ${target}`);
      }

      close();
    }
  }
}

report(location.search === "?widths" ? tryWidths : tryScrolled);
</script>
