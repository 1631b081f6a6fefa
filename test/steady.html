<!doctype html>
<meta charset="utf-8">
<title>Steady</title>
<body>
<script type="module">
import { eraseStorage, nextFrame, openFair, report } from "./playing.js";

// Each of fair 1's donkeys stays for these cards.
const rounds = ["LLLLLRLLRR", "LLLLL", "LRL", "LLLLR", "LL"];

// Every other card is played with a new hunch, if there's a solid dot left to take.
function* keysFor(frame, sides) {
  for (const [card, side] of [...sides].entries()) {
    const spareDot = frame.contentDocument.querySelector(".entry:has(.suspect):not(:has(.hunch))");
    if (card % 2 === 0 && spareDot) yield "h";
    yield* ["d", "p", side === "L" ? "ArrowLeft" : "ArrowRight"];
  }
}

const boxesOf = (frame, selector) =>
  [...frame.contentDocument.querySelectorAll(selector)].map(it => it.getBoundingClientRect());

const controlsOf = frame => boxesOf(frame, ".deck, .side-button, .bank, .call, .next-hunch");

function resize(frame, width, height) {
  frame.style = `width: ${width}px; height: ${height}px; border: 0`;
}

function expectControlsAt(frame, start, when) {
  const boxes = controlsOf(frame);
  if (boxes.length !== 6) throw new Error(`${when}: there are ${boxes.length} controls`);
  boxes.forEach((box, index) => {
    for (const edge of ["left", "top", "right", "bottom"]) {
      const moved = box[edge] - start[index][edge];
      if (Math.abs(moved) > 1) throw new Error(`${when}: control ${index}'s ${edge} moved by ${moved}`);
    }
  });
}

const overlap = (one, other) =>
  one.left < other.right && other.left < one.right && one.top < other.bottom && other.top < one.bottom;

function linesOf(element) {
  const words = element.ownerDocument.createRange();
  words.selectNodeContents(element);
  return [...words.getClientRects()];
}

// The hunch's figures stay on their slip, and clear of one another.
function expectRoomForFigures(frame, when) {
  const [slip] = boxesOf(frame, ".figures");
  const seen = [];
  for (const element of frame.contentDocument.querySelectorAll(".figures p")) {
    // The foods' names are there for screen readers alone, so the tastes are measured by their boxes.
    const lines = element.matches(".hunch-tastes") ? boxesOf(frame, ".hunch-tastes > *") : linesOf(element);
    for (const line of lines) {
      const isOutside = line.left < slip.left || line.right > slip.right || line.top < slip.top || line.bottom > slip.bottom;
      if (isOutside || seen.some(other => overlap(line, other))) {
        throw new Error(`${when}: there's no room for "${element.textContent}"`);
      }
    }

    seen.push(...lines);
  }
}

// A button holds its own words. The others stay on the stage, clear of the controls and the ladder.
function expectRoomForText(frame, when) {
  for (const button of frame.contentDocument.querySelectorAll(".side-button, .bank, .call, .next-hunch, .peek")) {
    if (button.scrollWidth > button.clientWidth || button.scrollHeight > button.clientHeight) {
      throw new Error(`${when}: "${button.textContent}" spills out of its button`);
    }
  }

  const [stage] = boxesOf(frame, ".stage");
  const others = [...controlsOf(frame), ...boxesOf(frame, ".ladder")];
  for (const element of frame.contentDocument.querySelectorAll(".commentary, .advice, .offer")) {
    for (const line of linesOf(element)) {
      if (line.left < stage.left || line.right > stage.right || others.some(box => overlap(line, box))) {
        throw new Error(`${when}: there's no room for "${element.textContent}"`);
      }
    }
  }

  expectRoomForFigures(frame, when);
}

// Each round tries different widths, after every move.
async function tryWidths() {
  const { frame, press } = await openFair(1);
  for (const [round, sides] of rounds.entries()) {
    const starts = new Map();
    for (let width = 320 + 9 * round; width < 1450; width += 45) {
      resize(frame, width, 800);
      starts.set(width, controlsOf(frame));
    }

    let move = 0;
    for (const key of keysFor(frame, sides)) {
      await press(key);
      move++;
      for (const [width, start] of starts) {
        const when = `round ${round + 1}, move ${move}, ${width} wide`;
        resize(frame, width, 800);
        expectControlsAt(frame, start, when);
        expectRoomForText(frame, when);
      }
    }

    for (const key of ["b", "n"]) await press(key);
  }
}

// A scrolled page shifts if it gets shorter, or if the browser follows something that has moved.
async function tryScrolled() {
  const sizes = [[320, 568], [390, 1100], [620, 1000], [768, 900], [1000, 600], [1366, 600]];
  for (const [width, height] of sizes) {
    for (const target of [".commentary", ".figures", ".deck", "footer"]) {
      await eraseStorage();
      const { frame, press, find, close } = await openFair(1);
      resize(frame, width, height);
      let move = 0;
      for (const key of keysFor(frame, rounds[0])) {
        move++;
        frame.contentWindow.scrollBy(0, (await find(target)).getBoundingClientRect().top);
        await nextFrame();
        const start = controlsOf(frame);
        await press(key);
        expectControlsAt(frame, start, `move ${move}, ${width} by ${height}, at ${target}`);
      }

      close();
    }
  }
}

// No round above has figures as long as these, so they're written in by hand.
async function tryLongestFigures() {
  await eraseStorage();
  const { frame, press, find } = await openFair(1);
  for (const key of ["h", "d"]) await press(key);
  (await find(".offer")).append("1 in 216: 1760 or 440");
  for (const worth of frame.contentDocument.querySelectorAll(".figures b")) worth.textContent = "−28";
  for (const outlook of frame.contentDocument.querySelectorAll(".outlook")) {
    outlook.classList.add("walks");
    outlook.replaceChildren(outlook.querySelector(".lead"), "28 apart, walks");
  }

  for (let width = 320; width < 1450; width += 3) {
    resize(frame, width, 800);
    expectRoomForText(frame, `the longest figures, ${width} wide`);
  }
}

report({ "?widths": tryWidths, "?scrolled": tryScrolled, "?longest": tryLongestFigures }[location.search]);
</script>
