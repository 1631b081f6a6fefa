// Measures where the stage's controls and text lie, in the frame that it runs in.
const boxesOf = selector => [...document.querySelectorAll(selector)].map(it => it.getBoundingClientRect());

const controlBoxes = () => boxesOf(".deck, .side-button, .bank, .call, .next-hunch").map(box => box.toJSON());

function resizeFrame(width, height) {
  Object.assign(frameElement, { width, height });
}

function expectControlsAt(start, when) {
  const boxes = controlBoxes();
  if (boxes.length !== 6) throw new Error(`${when}: there are ${boxes.length} controls`);
  boxes.forEach((box, index) => {
    for (const edge of ["left", "top", "right", "bottom"]) {
      const moved = box[edge] - start[index][edge];
      if (Math.abs(moved) > 1) throw new Error(`${when}: control ${index}'s ${edge} moved by ${moved}`);
    }
  });
}

const overlap = (one, other) =>
  one.left < other.right && other.left < one.right && one.top < other.bottom && other.top < one.bottom;

function linesOf(element) {
  const words = document.createRange();
  words.selectNodeContents(element);
  return [...words.getClientRects()];
}

// The hunch's figures stay on their slip, and clear of one another.
function expectRoomForFigures(when) {
  const [slip] = boxesOf(".figures");
  const seen = [];
  for (const element of document.querySelectorAll(".figures p")) {
    // The foods' names are there for screen readers alone, so the tastes are measured by their boxes.
    const lines = element.matches(".hunch-tastes") ? boxesOf(".hunch-tastes > *") : linesOf(element);
    for (const line of lines) {
      const isOutside = line.left < slip.left || line.right > slip.right || line.top < slip.top || line.bottom > slip.bottom;
      if (isOutside || seen.some(other => overlap(line, other))) {
        throw new Error(`${when}: there's no room for "${element.textContent}"`);
      }
    }

    seen.push(...lines);
  }
}

// A button holds its own words. The others stay on the stage, clear of the controls and the ladder.
function expectRoomForText(when) {
  for (const button of document.querySelectorAll(".side-button, .bank, .call, .next-hunch, .peek")) {
    if (button.scrollWidth > button.clientWidth || button.scrollHeight > button.clientHeight) {
      throw new Error(`${when}: "${button.textContent}" spills out of its button`);
    }
  }

  const [stage] = boxesOf(".stage");
  const others = [...controlBoxes(), ...boxesOf(".ladder")];
  for (const element of document.querySelectorAll(".commentary, .advice, .offer")) {
    for (const line of linesOf(element)) {
      if (line.left < stage.left || line.right > stage.right || others.some(box => overlap(line, box))) {
        throw new Error(`${when}: there's no room for "${element.textContent}"`);
      }
    }
  }

  expectRoomForFigures(when);
}

// Gives a function that checks, at each of these widths, that the controls are where they are now.
function watchWidths(widths) {
  const starts = widths.map(width => {
    resizeFrame(width, 800);
    return controlBoxes();
  });

  return move =>
    widths.forEach((width, index) => {
      resizeFrame(width, 800);
      expectControlsAt(starts[index], `${move}, ${width} wide`);
      expectRoomForText(`${move}, ${width} wide`);
    });
}

// No round that's played has figures as long as these, so they're written in by hand.
function writeLongestFigures() {
  document.querySelector(".offer").append("1 in 216: 1760 or 440");
  for (const worth of document.querySelectorAll(".figures b")) worth.textContent = "−28";
  for (const outlook of document.querySelectorAll(".outlook")) {
    outlook.classList.add("walks");
    outlook.replaceChildren(outlook.querySelector(".lead"), "28 apart, walks");
  }
}
