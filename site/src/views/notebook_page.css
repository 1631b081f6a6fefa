aside {
  display: grid;
  gap: 0.7rem;
  align-content: start;
  padding: 0.6rem 1rem 1rem 2rem;
  border-radius: 6px 18px 18px 6px;
  background:
    radial-gradient(circle at 11px 50%, var(--night) 4px, transparent 5px) 0 6px / 22px 28px repeat-y,
    linear-gradient(90deg, transparent 22px, #e9b3a3 22px 23px, transparent 23px),
    var(--paper);
  box-shadow: 0 10px 30px #0006;
  color: var(--ink);
}

header { display: flex; flex-wrap: wrap; gap: 0 0.5rem; align-items: baseline; justify-content: space-between }
h2 { margin: 0; font-size: 1.25rem }
h3 { margin: 0 0 0.4rem; border-bottom: 1px solid var(--rule); font-size: 0.85rem; font-style: italic; font-weight: 400; line-height: 1.6 }
p { margin: 0; color: var(--faint-ink); font-size: 0.8rem }
.tally strong { display: inline-block; min-width: 3ch; text-align: right; color: var(--ink); font-size: 1.15rem }
section { container-type: inline-size }

/* The first clue is shorter than the words it replaces, and the page mustn't shrink mid-round. */
section:last-of-type { min-height: 5.5rem }

.likelihoods { display: grid; grid-template-columns: auto 3.6rem repeat(6, 1fr); gap: 3px; align-items: center; margin-top: 3px; font-size: 0.85rem; line-height: 2rem }
.likelihoods s { color: #a89a85; text-align: center; text-decoration: line-through 1px var(--risk) }
.possible { position: relative; isolation: isolate; overflow: hidden; border-radius: 6px; box-shadow: inset 0 0 0 1.5px var(--food); font-weight: 700; text-align: center }
.possible i { position: absolute; inset: auto 0 0; z-index: -1; background: var(--food); opacity: 0.5; transition: height 0.5s }

.clues { display: flex; flex-wrap: wrap; gap: 0.25rem; margin: 0; padding: 0; list-style: none }
.clues li { margin: 0; padding: 0.1rem 0.45rem; border-radius: 6px; background: #f1e6ca; font-size: 0.78rem; font-weight: 700 }
.clues li:last-child { box-shadow: inset 0 0 0 1.5px var(--ink) }
.clue { display: flex; gap: 2px; align-items: center }
.clue b { margin: 0 0.2rem; color: var(--risk); font-size: 1rem; line-height: 1 }

/* On a tablet the notebook is below the stage, and has room for two columns. */
@media (40rem <= width < 62rem) {
  aside { grid-template-columns: 1fr 1fr; grid-template-rows: auto auto 1fr; column-gap: 1.5rem }
  header { grid-column: span 2 }
  section:nth-of-type(2) { grid-row: span 2 }
}

@media (forced-colors: active) {
  .possible, .clues li { outline: 1px solid; outline-offset: -1px }
  .clues li:last-child { outline-width: 2px }
  .possible i { background: Highlight; opacity: 1 }
}
