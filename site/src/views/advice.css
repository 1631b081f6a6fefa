.advice { display: grid; justify-items: center; gap: 0.4rem }
p { margin: 0; color: var(--faint-chalk); font-size: 0.8rem; line-height: 1.3; text-align: center; text-wrap: balance }
.dial { width: 6.75rem }
path { fill: none; stroke-width: 9; stroke-linecap: round }
text { fill: var(--chalk); font-size: 22px; font-weight: 800; text-anchor: middle }
.peek { padding-inline: 0.5rem; border: 1.5px solid var(--faint-chalk); background: none; color: var(--chalk) }
.peek:hover { background: #fff2 }

@media (forced-colors: active) {
  text { fill: CanvasText }
  path { stroke: var(--faint-line) }
  path + path { stroke: CanvasText }
}
