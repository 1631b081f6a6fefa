footer { --ring: var(--gold); display: flex; flex-wrap: wrap; gap: 0 1rem; align-items: center; justify-content: center; margin-top: 0.5rem; color: var(--faint-chalk); font-size: 0.8rem }
