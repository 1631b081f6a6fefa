<!doctype html>
<title>Legible</title>
<body>
<script type="module">
import { openFair, report } from "./playing.js";

const pixel = new OffscreenCanvas(1, 1).getContext("2d", { willReadFrequently: true });

// WCAG's relative luminance, of colors that are painted one over another.
function luminance(colors) {
  for (const color of ["white", ...colors]) {
    pixel.fillStyle = color;
    pixel.fillRect(0, 0, 1, 1);
  }

  const linear = part => (part <= 0.04045 ? part / 12.92 : ((part + 0.055) / 1.055) ** 2.4);
  const [red, green, blue] = [...pixel.getImageData(0, 0, 1, 1).data].map(byte => linear(byte / 255));
  return 0.2126 * red + 0.7152 * green + 0.0722 * blue;
}

function expectLegible(element) {
  const backdrop = [];
  for (let outer = element; outer; outer = outer.parentElement) {
    backdrop.unshift(getComputedStyle(outer).backgroundColor);
  }

  const ink = getComputedStyle(element).color;
  const shades = [backdrop, [...backdrop, ink]].map(colors => luminance(colors) + 0.05);
  const contrast = Math.max(...shades) / Math.min(...shades);
  if (contrast < 4.5) {
    throw new Error(`"${element.textContent}" has a contrast of only ${contrast.toFixed(2)}`);
  }
}

report(async () => {
  localStorage.setItem("diary", "hee-haw");
  const { find } = await openFair(1);
  expectLegible(await find(".toast"));
});
</script>
