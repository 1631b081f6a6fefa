header { --ring: var(--gold); display: grid; grid-template-columns: auto minmax(0, 24rem) auto; gap: 0.4rem 1rem; align-items: center; justify-content: space-between; padding: 0.6rem 0 }
h1 { margin: 0; font-size: clamp(1rem, 2vw, 1.5rem); line-height: 1.1 }
em { color: var(--gold) }

.lineup { display: flex; gap: 0.25rem; margin: 0; padding: 0 }
li { display: grid; flex: 1; margin: 0; padding: 0.25rem 0; border-radius: 8px; color: var(--faint-chalk); font-size: 0.75rem; line-height: 1.3; text-align: center }
li[aria-current="step"] { background: var(--felt); box-shadow: inset 0 0 0 1.5px var(--gold); color: var(--chalk) }
.won { color: var(--gold) }
.lost { color: #ff9f8a }

.corner { display: flex; align-items: center; justify-content: end }
.purse { margin: 0 0.4rem 0 0; color: var(--faint-chalk); font-size: 0.8rem; white-space: nowrap }
.purse .coin { margin-right: 0.3rem; font-size: 1.4rem }
.purse strong { color: var(--gold); font-size: 1.4rem }

@media (width < 62rem) {
  header { grid-template-columns: 1fr auto }
  .lineup { grid-area: 2 / 1 / 3 / 3 }
}

@media (forced-colors: active) {
  li[aria-current="step"] { outline: 3px solid Highlight; outline-offset: -3px }
}
