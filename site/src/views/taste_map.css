.grids { display: grid; grid-template-columns: repeat(3, 1fr); gap: 0.3rem }
svg { width: 100%; overflow: visible; touch-action: manipulation }
text { font-size: 9px; text-anchor: middle }
.thistles { fill: #7d3d9b; font-size: 10.5px; font-weight: 700 }
.hay { fill: #856008 }
.carrots { fill: #b04a0c; text-anchor: end }
.ruling { stroke: var(--rule) }

rect { fill: transparent }
.clickable { cursor: pointer }
.hunch { fill: var(--hunch); stroke: var(--pen); stroke-width: 1.5; border: 1.5px solid var(--pen); border-radius: 2px; background: var(--hunch) }
.solid { fill: var(--pen); stroke: var(--pen); background: var(--pen) }
.hollow { fill: var(--paper); stroke: var(--faint-ink); border: 1px solid }
.walks { fill: #f2583a }
.half-red { background: linear-gradient(90deg, #f2583a 50%, var(--pen) 50%) }
.truth { fill: none; stroke: var(--risk); stroke-width: 2.5; border: 2px solid var(--risk) }

/* There's room for its longest form, since a page that got shorter could move the controls. */
.legend { display: flex; flex-wrap: wrap; gap: 0 0.6rem; align-content: start; min-height: 3lh; margin: 0.3rem 0 0; color: var(--faint-ink); font-size: 0.75rem }
i { display: inline-block; width: 0.65rem; height: 0.65rem; margin-right: 0.25rem; border-radius: 50% }

@container (width < 20rem) {
  .legend { min-height: 4lh }
}

/* The dots and their legend take the same colors, and keep their red. */
@media (forced-colors: active) {
  svg, i { --pen: CanvasText; --faint-ink: CanvasText; --paper: Canvas; --hunch: Canvas; --rule: var(--faint-line); --risk: #f2583a }
  i { forced-color-adjust: none; color: CanvasText }
  .thistles, .hay, .carrots { fill: CanvasText }
}
