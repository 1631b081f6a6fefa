// Measures screenshots of the page that it runs in. A computed color doesn't say what a forced
// theme really paints, or what covers it. It needs contrast.js.
const all = selector => [...document.querySelectorAll(selector)];

let shot;

async function loadShot(base64) {
  const bitmap = await createImageBitmap(new Blob([Uint8Array.from(atob(base64), it => it.charCodeAt(0))]));
  shot = new OffscreenCanvas(bitmap.width, bitmap.height).getContext("2d", { willReadFrequently: true });
  shot.drawImage(bitmap, 0, 0);
}

// The shade of each pixel in a box.
function shadesIn({ x, y, width, height }) {
  const { data } = shot.getImageData(x, y, Math.max(width, 1), Math.max(height, 1));
  return Array.from({ length: data.length / 4 }, (_, pixel) => shadeOf(data.subarray(4 * pixel)));
}

// The texts in these elements that don't stand out, apart from those that are meant to be unseen.
function illegibleIn(selector) {
  const texts = all(`${selector}, :is(${selector}) *`)
    .filter(element => element.checkVisibility() && !element.closest(".sr-only, .hand:has(.held) .deck"))
    .flatMap(element => [...element.childNodes].filter(node => node.nodeName === "#text" && node.data.trim()));
  if (texts.length === 0) throw new Error(`${selector} has no text`);

  const range = new Range();
  const isLegible = text => {
    range.selectNode(text);
    return [...range.getClientRects()].every(line => line.width < 1 || contrastOf(shadesIn(line)) >= 4.5);
  };

  return [...new Set(texts.filter(text => !isLegible(text)).map(text => text.data))];
}

// A solid dot's middle stands out from the page. A hollow one's is like the page, inside a ring.
function looksOfDots(selector) {
  const [page] = shadesIn({ x: 0, y: 0, width: 1, height: 1 });
  return all(selector).map(dot => {
    const box = dot.getBoundingClientRect();
    const [middle] = shadesIn({ x: box.x + box.width / 2, y: box.y + box.height / 2, width: 1, height: 1 });
    if (contrastOf([page, middle]) >= 3) return "solid";
    return contrastOf([page, middle]) < 1.2 && contrastOf(shadesIn(box)) >= 3 ? "hollow" : "faint";
  });
}

// Takes away a mark, which is an attribute or else the whole element. The function that's returned
// puts it back, and counts those that looked clearly different in the screenshot loaded meanwhile.
function unmark(selector, attribute) {
  const marked = all(selector).map(element => {
    const box = element.getBoundingClientRect();
    return { element, box, shades: shadesIn(box), value: element.getAttribute(attribute) };
  });
  for (const { element } of marked) {
    if (attribute) element.removeAttribute(attribute);
    else element.style.visibility = "hidden";
  }

  return () => {
    for (const { element, value } of marked) {
      if (attribute) element.setAttribute(attribute, value);
      else element.style.visibility = "";
    }

    return marked.filter(({ box, shades }) => {
      const changed = shadesIn(box).filter((shade, pixel) => contrastOf([shade, shades[pixel]]) >= 3);
      return changed.length >= shades.length / 20;
    }).length;
  };
}
