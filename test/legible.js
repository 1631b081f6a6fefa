// Measures the computed colors of the page that it runs in. It needs contrast.js.
const pixel = new OffscreenCanvas(1, 1).getContext("2d", { willReadFrequently: true });

// The shade of colors that are painted one over another.
function shadeOfLayers(colors) {
  for (const color of ["white", ...colors]) {
    pixel.fillStyle = color;
    pixel.fillRect(0, 0, 1, 1);
  }

  return shadeOf(pixel.getImageData(0, 0, 1, 1).data);
}

function expectLegible(element) {
  const backdrop = [];
  for (let outer = element; outer; outer = outer.parentElement) {
    backdrop.unshift(getComputedStyle(outer).backgroundColor);
  }

  const ink = getComputedStyle(element).color;
  const contrast = contrastOf([backdrop, [...backdrop, ink]].map(shadeOfLayers));

  // WCAG asks more of words and numbers than of a sign, such as a clue's "<".
  if (contrast < (/\w/.test(element.textContent) ? 4.5 : 3)) {
    throw new Error(`"${element.textContent}" has a contrast of only ${contrast.toFixed(2)}`);
  }
}

// This leaves out pictures, and what's meant to be faint or unseen.
function expectAllLegible() {
  const page = document.querySelector(".page");
  for (const animation of page.getAnimations({ subtree: true })) animation.cancel();
  for (const element of page.querySelectorAll("*")) {
    const hasText = [...element.childNodes].some(node => node.nodeName === "#text" && node.data.trim());
    const isExempt = element.closest('svg, s, .sr-only, [aria-disabled="true"]');
    if (hasText && !isExempt && element.checkVisibility()) expectLegible(element);
  }
}
