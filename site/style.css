@import "stet/look";

@palette { color: #a8431f; gray: warm }

:root {
  --radius: 12px;
  --font-heading: "Iowan Old Style", "Palatino Linotype", Palatino, Georgia, "DejaVu Serif", serif;
  --ink: #3a2a22;
  --faint-ink: #6f5d4e;
  --pen: #31587f;
  --hunch: #d5e7f7;
  --paper: #fdf6e3;
  --rule: #e4d7b8;
  --night: #1b2d25;
  --felt: #2a4839;
  --chalk: #f7efd9;
  --faint-chalk: #b9cbb8;
  --gold: #f5c34b;
  --safe: #2c7a4b;
  --risk: #bf3a22;
}

html, body { background: var(--night) }

/* The notebook grows during a round, and a scroll bar that came with it would narrow the stage. */
html { scrollbar-gutter: stable }

dialog { background: var(--paper); color: var(--ink) }
.toast { color: var(--ink) }
h2, h3 { font-family: var(--font-heading) }

.food-icon { display: inline-block; flex: none; width: 1.6em; height: 1.6em; vertical-align: middle }
.food-hay { --food: #d9a21b }
.food-carrots { --food: #e8701f }
.food-thistles { --food: #9a58b8 }

button.gold { border: 0; background: var(--gold); box-shadow: 0 3px 0 #a87a16; color: var(--ink); font-weight: 700 }
button.gold:hover { background: #ffd76e }
button.chalk { border: 0; background: none; box-shadow: none; color: var(--chalk) }
button.chalk:hover { background: #fff2 }

.coin {
  display: inline-block;
  width: 0.8em;
  height: 0.8em;
  border: 0.1em solid #c8921b;
  border-radius: 50%;
  background: radial-gradient(circle at 35% 30%, #ffeaa6, var(--gold) 60%);
}

/* Without the notebook at the side, a warning at the bottom would cover the controls. */
@media (width < 62rem) {
  .toasts:has([data-kind="warning"]) { --toasts-inset: 0.5rem 1rem auto auto }
}

@media (prefers-reduced-motion: reduce) {
  *, ::before, ::after { animation: none !important; transition: none !important }
}

/* A high-contrast theme drops backgrounds and shadows, but leaves the colors in a picture alone. */
@media (forced-colors: active) {
  :root { --faint-line: color-mix(in srgb, CanvasText 30%, Canvas) }
  main button, button.gold { border: 1px solid !important }
  button[aria-disabled="true"] { border-style: dashed !important; color: GrayText !important; opacity: 1 !important }
}
