.ladder { display: grid; grid-auto-flow: column; grid-auto-columns: minmax(0, 1fr); gap: 3px; margin: 0; padding: 0; list-style: none }

li {
  margin: 0;
  border-radius: 6px;
  background: #0003;
  color: var(--faint-chalk);
  font-size: clamp(0.65rem, 2.6vw, 0.85rem);
  font-weight: 700;
}

li[aria-current] { box-shadow: inset 0 0 0 2px var(--gold); color: var(--gold) }
.won { background: var(--gold); color: var(--ink) }
.lost { background: var(--risk); color: #fff }

button { position: relative; display: block; width: 100%; padding: 0.15rem 0; border-radius: inherit; cursor: help; text-align: center }

/* A rung is small for a finger, so it also takes the space around it, short of the note. */
button::before { content: ""; position: absolute; inset: -6px -1.5px }

.note {
  margin: 0;
  padding: 0.4rem 0.7rem;
  border-radius: 8px;
  background: var(--paper);
  box-shadow: 0 0 0 1px var(--ink), 0 4px 14px #0008;
  color: var(--ink);
  font-size: 0.85rem;
  line-height: 1.35;
}

@media (forced-colors: active) {
  li[aria-current] { outline: 4px solid Highlight; outline-offset: -3px }
  .won, .lost { --ring: Highlight; forced-color-adjust: none; background: CanvasText; color: Canvas }
  .note { outline: 1px solid }
}
