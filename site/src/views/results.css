.results { display: grid; grid-template-columns: minmax(0, 1fr); gap: 0.6rem }
h2, p { margin: 0; text-align: center }
h2 { font-size: 1.6rem }
footer { display: flex; flex-wrap: wrap; gap: 0.6rem; justify-content: center; margin-top: 0.4rem }
.results :global(:is(th, td)) { height: auto; padding: 0.45rem min(0.7rem, 1.5vw); font-size: min(1em, 3.7vw); white-space: normal }

.rosette { width: 5.5rem; margin: auto; stroke: var(--ink); stroke-width: 1.5; stroke-linejoin: round; animation: pin 0.7s cubic-bezier(0.3, 1.6, 0.5, 1) }
.won { fill: #d1432b }
.tied { fill: #9a58b8 }
.lost { fill: #3d86b8 }
.center { fill: var(--gold) }
text { fill: var(--ink); stroke: none; font: 700 22px var(--font-heading); text-anchor: middle }

@keyframes pin { from { scale: 0.2; rotate: -90deg } }
