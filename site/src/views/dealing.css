.dealing {
  display: grid;
  grid-template-columns: minmax(0, 9.5rem) auto minmax(0, 9.5rem);
  gap: clamp(0.5rem, 2cqw, 1.25rem);
  align-items: center;
  justify-content: center;
}

.hand { position: relative; width: 7.75rem; height: 10.25rem }
.held { position: absolute; inset: 0; z-index: 1; cursor: grab; touch-action: pan-y pinch-zoom; user-select: none; transition: translate 0.2s, rotate 0.2s }
.held.dragged { cursor: grabbing; transition: none }
.dealing:has(.aim-left) .to-left, .dealing:has(.aim-right) .to-right { background: var(--gold) }

.deck {
  display: grid;
  place-items: center;
  width: 100%;
  height: 100%;
  border: 5px solid var(--paper);
  border-radius: 12px;
  background: repeating-conic-gradient(from 45deg, #b5442a 0 25%, #9c3620 0 50%) center / 20px 20px;
  box-shadow: 0 3px 0 #cbbd9b, 0 6px 0 #a99b7b, 0 10px 14px #0007;
  color: var(--ink);
  opacity: 1;
  transition: filter 0.15s;
}

.deck span { display: grid; padding: 0.5rem 0.7rem; border-radius: 8px; background: var(--paper); text-align: center }
.deck strong { font: 700 1.3rem/1.1 var(--font-heading) }
.deck[aria-disabled="true"] { opacity: 0.5 }
.deck[aria-disabled="false"]:hover { filter: brightness(1.1) }

.side-button {
  display: grid;
  grid-template-columns: minmax(0, 1fr);
  align-content: center;
  justify-items: center;
  gap: 0.15rem;
  height: 7.5rem;
  border-radius: 14px;
  background: var(--paper);
  box-shadow: 0 4px 0 #a99b7b;
  color: var(--ink);
  text-align: center;
  transition: background 0.15s;
}

.side-button :global(svg) { width: 2rem; height: 2rem }
.side-button:hover { background: #fff }

.side-button[aria-disabled="true"] {
  background: none;
  box-shadow: inset 0 0 0 2px #fff3;
  color: var(--faint-chalk);
}

.chance { width: min(4.75rem, 100%); font-size: 0.9rem; font-weight: 700 }
.chance i { display: block; height: 6px }
.chance > i { overflow: hidden; margin-top: 0.15rem; border-radius: 3px; background: var(--risk) }
.chance i i { background: var(--safe) }

@media (forced-colors: active) {
  .dealing:has(.aim-left) .to-left, .dealing:has(.aim-right) .to-right { outline: 3px solid Highlight }
  .chance > i { outline: 1px solid }
  .chance i i { background: CanvasText }
}
