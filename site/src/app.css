.page { max-width: 82rem; margin: auto; padding: 0 clamp(0.5rem, 2vw, 1.5rem) 1rem; background: none; color: var(--chalk) }
