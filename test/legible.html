<!doctype html>
<title>Legible</title>
<body>
<script type="module">
import { nextFrame, openFair, report } from "./playing.js";

const pixel = new OffscreenCanvas(1, 1).getContext("2d", { willReadFrequently: true });

// WCAG's relative luminance, of colors that are painted one over another.
function luminance(colors) {
  for (const color of ["white", ...colors]) {
    pixel.fillStyle = color;
    pixel.fillRect(0, 0, 1, 1);
  }

  const linear = part => (part <= 0.04045 ? part / 12.92 : ((part + 0.055) / 1.055) ** 2.4);
  const [red, green, blue] = [...pixel.getImageData(0, 0, 1, 1).data].map(byte => linear(byte / 255));
  return 0.2126 * red + 0.7152 * green + 0.0722 * blue;
}

function expectLegible(element) {
  const backdrop = [];
  for (let outer = element; outer; outer = outer.parentElement) {
    backdrop.unshift(getComputedStyle(outer).backgroundColor);
  }

  const ink = getComputedStyle(element).color;
  const shades = [backdrop, [...backdrop, ink]].map(colors => luminance(colors) + 0.05);
  const contrast = Math.max(...shades) / Math.min(...shades);

  // WCAG asks more of words and numbers than of a sign, such as a clue's "<".
  if (contrast < (/\w/.test(element.textContent) ? 4.5 : 3)) {
    throw new Error(`"${element.textContent}" has a contrast of only ${contrast.toFixed(2)}`);
  }
}

// This leaves out pictures, and what's meant to be faint or unseen.
function expectAllLegible(page) {
  for (const animation of page.getAnimations({ subtree: true })) animation.cancel();
  for (const element of page.querySelectorAll("*")) {
    const hasText = [...element.childNodes].some(node => node.nodeName === "#text" && node.data.trim());
    const isExempt = element.closest('svg, s, .sr-only, [aria-disabled="true"]');
    if (hasText && !isExempt && element.checkVisibility()) expectLegible(element);
  }
}

report(async () => {
  localStorage.setItem("diary", "hee-haw");
  const { find, press } = await openFair(1);
  const page = await find(".page");
  const toast = await find(".toast");
  for (const kind of ["info", "success", "error", "warning"]) {
    toast.dataset.kind = kind;
    expectAllLegible(page);
  }

  async function checkAfter(keys) {
    for (const key of keys) {
      await press(key);
      expectAllLegible(page);
    }
  }

  await checkAfter(["?"]);
  (await find("dialog[open] button")).click();
  await nextFrame();
  // Clover's first hunch is ruled out, and the last would walk if the fourth card went left.
  await checkAfter(["h", "d", "ArrowLeft", "d", "ArrowLeft", "h", "h", "d", "ArrowLeft", "d"]);
  await find(".walks");
  (await find(".ladder button")).click();
  await find(".note");
  expectAllLegible(page);
  await checkAfter(["ArrowRight", "h", "c", "n"]);
  for (let round = 1; round < 5; round++) await checkAfter(["d", "p", "ArrowLeft", "b", "n"]);
});
</script>
