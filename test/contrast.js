// WCAG's relative luminance of a color's three bytes, plus the 0.05 that its ratio adds.
function shadeOf(bytes) {
  const linear = part => (part <= 0.04045 ? part / 12.92 : ((part + 0.055) / 1.055) ** 2.4);
  return 0.2126 * linear(bytes[0] / 255) + 0.7152 * linear(bytes[1] / 255) + 0.0722 * linear(bytes[2] / 255) + 0.05;
}

const contrastOf = shades => shades.reduce((a, b) => Math.max(a, b)) / shades.reduce((a, b) => Math.min(a, b));
