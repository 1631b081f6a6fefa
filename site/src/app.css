.page { max-width: 82rem; margin: auto; padding: 0 clamp(0.5rem, 2vw, 1.5rem) 1rem; background: none; color: var(--chalk) }
.stage { overflow: hidden; border-radius: 18px; background: var(--felt); box-shadow: 0 10px 30px #0006 }
.felt { --ring: var(--gold); padding: 0.75rem clamp(0.6rem, 2vw, 1.25rem) 1.25rem }
