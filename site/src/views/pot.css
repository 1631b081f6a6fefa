.pot { display: grid; justify-items: center; gap: 0.4rem }
svg { width: 7rem; overflow: visible }
circle { fill: var(--gold); stroke: #a87a16; stroke-width: 2; animation: drop 0.35s ease-in }
.clay { fill: #b5532f; stroke: #5c2815; stroke-width: 2 }
text { fill: #fff; font-size: 27px; font-weight: 800; text-anchor: middle; transform-origin: 0 38px; animation: swell 0.5s }

/* The look would squeeze a pressed button, and these have to hold still. */
.bank:active, .call:active { scale: none }

.calling { display: grid; grid-template: auto 1.15rem / minmax(0, 1fr); gap: 0.35rem; justify-items: center }
.call { width: 6.8rem; border: 0; background: var(--hunch); box-shadow: 0 3px 0 #6f94b8; color: var(--ink); font-weight: 700 }
.call:hover { background: #eaf4fd }
.offer { margin: 0; color: var(--hunch); font-size: 0.8rem; font-weight: 700; line-height: 1.15rem; white-space: nowrap }

@keyframes drop { from { translate: 0 -40px; scale: 0.3 } }
@keyframes swell { 50% { scale: 1.3 } }

@container (width < 36rem) {
  svg { width: 5rem }
  .calling { grid-template: auto / subgrid; gap: normal; align-items: center }
}
