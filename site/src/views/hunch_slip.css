/* Its figures come and go, so a scrolled page mustn't follow them. */
.hunch-slip { display: grid; grid-template-columns: subgrid; border-radius: 10px; background: var(--hunch); color: var(--ink); overflow-anchor: none }

.figures {
  display: grid;
  grid-template: repeat(3, 1lh) / repeat(2, minmax(0, 1fr));
  align-content: center;
  padding: 0 0.3rem;
  font-size: 0.85rem;
  line-height: 1.15rem;
  text-align: center;
}

p { margin: 0 }
.invitation, .ruled-out { grid-area: 1 / 1 / -1 / -1; align-self: center; text-wrap: balance }
.ruled-out { font-size: 1rem; font-weight: 700 }
.ruled-out, .walks { color: #9c2410 }
.walks { font-weight: 700 }

.hunch-tastes { display: flex; grid-column: 1 / -1; gap: 0.6em; justify-content: center; font-weight: 700; white-space: nowrap }
.hunch-tastes strong { color: var(--pen); font-style: italic }
.hunch-tastes > span { display: flex; gap: 0.1em; align-items: center }
.hunch-tastes :global(.food-icon) { width: 1.3em; height: 1.3em }
.by-left { grid-area: 2 / 1 / 4 }
.by-card { grid-area: 2 / 1 / 3 / 3; justify-self: center }
.by-right { grid-area: 2 / 2 / 4 }

.next-hunch { padding: 0 0.3rem; border-radius: 0 10px 10px 0; background: var(--pen); color: #fff; font-weight: 700; line-height: 1.2; text-align: center }
.next-hunch[aria-disabled="false"]:hover { filter: brightness(1.2) }
.next-hunch[aria-disabled="true"] { opacity: 0.5 }

@container (width < 46rem) {
  .by-left { text-align: left }
  .by-right { text-align: right }
}

@container (width < 36rem) {
  .hunch-slip { grid-template-columns: minmax(0, 1fr) 3.5rem; column-gap: 0 }
  .figures { font-size: clamp(0.7rem, 3.6cqw, 0.85rem) }
  .next-hunch { font-size: 0.85rem }
}

@container (width < 21rem) {
  .lead { display: none }
}

@media (forced-colors: active) {
  .hunch-slip { outline: 1px solid }
}
