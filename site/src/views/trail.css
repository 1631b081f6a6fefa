.trail { flex: none; width: 13rem }
.outside { fill: #7c3a2b }
.inside { fill: #427258 }
path { stroke: var(--chalk); stroke-width: 1.5; stroke-linecap: round }
circle { fill: var(--paper) }
text { fill: var(--ink); font-size: 10px; font-weight: 700; text-anchor: middle }
.caption { fill: var(--faint-chalk); font-size: 11px; font-weight: 400 }
.too-far circle { fill: #ff9f8a }
