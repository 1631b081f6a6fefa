figure { flex: none; width: 13rem; margin: 0 }
figcaption { margin: 0 0 0.15rem; color: inherit; font-size: 0.85rem; font-weight: 700; text-align: center }
.trail { display: block; width: 100% }
.outside { fill: #7c3a2b }
.inside { fill: #427258 }
path { stroke: var(--chalk); stroke-width: 1.5; stroke-linecap: round }
circle { fill: var(--paper) }
text { fill: var(--ink); font-size: 10px; font-weight: 700; text-anchor: middle }
.caption { fill: var(--faint-chalk); font-size: 11px; font-weight: 400 }
.edge { stroke: #ff9f8a; stroke-width: 1 }
.patience { fill: #ff9f8a; font-size: 11px }
.too-far circle { fill: #ff9f8a }

@media (forced-colors: active) {
  .caption, .patience { fill: CanvasText }
  .edge { stroke: CanvasText }
}
