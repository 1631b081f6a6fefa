.stage { container-type: inline-size; align-self: start; overflow: clip; border-radius: 18px; background: var(--felt); box-shadow: 0 10px 30px #0006 }

header {
  display: flex;
  flex-wrap: wrap;
  gap: 0.2rem 1rem;
  align-items: baseline;
  justify-content: space-between;
  padding: 0.5rem clamp(0.6rem, 2vw, 1.25rem);
  background: var(--paper);
  color: var(--ink);
}

h2 { margin: 0; font-size: 1.25rem }
h2 small { color: var(--faint-ink); font-size: 0.9rem; font-style: italic; font-weight: 400 }
.patience { margin: 0; color: var(--faint-ink); font-size: 0.8rem }
.patience strong { margin-right: 0.2rem; padding: 0.2rem 0.6rem; border-radius: 1rem; background: var(--ink); color: var(--paper); font-size: 0.9rem }

.felt { --ring: var(--gold); display: grid; gap: 0.7rem; padding: 0.7rem clamp(0.6rem, 2vw, 1.25rem) 0.9rem; outline: none }
.status-line { display: grid; font-size: 1rem; font-weight: 600; line-height: 1.35; text-align: center }
.status-line p { grid-area: 1 / 1; margin: 0; text-wrap: balance }

/* A high-contrast theme paints a plate behind a visible paragraph's text, even if that is hidden. */
.spacer { visibility: hidden }
.spacer::before { content: attr(data-sentence) }

/* No track's size depends on the advice or the hunch, which change with every move. */
.controls {
  display: grid;
  grid-template: 10.75rem 3.75rem / minmax(7rem, 1fr) minmax(0, 3fr) minmax(7.75rem, 1fr);
  gap: 0.6rem min(0.9rem, 1.5cqw);
  align-items: center;
}

.controls :global(.hunch-slip) { grid-area: 2 / 2 / 3 / 4; align-self: stretch }

@container (width < 36rem) {
  .status-line { min-height: 2lh; font-size: 0.9rem }
  .controls { grid-template: 3.75rem auto 8.5rem 2.25rem / repeat(2, minmax(0, 1fr)) }
  .controls :global(.hunch-slip) { grid-area: 1 / 1 / 2 / 3 }
  .controls :global(.dealing) { grid-area: 2 / 1 / 3 / 3 }
  .controls :global(.calling) { grid-area: 4 / 1 / 5 / 3 }
}
