.page { max-width: 82rem; margin: auto; padding: 0 clamp(0.5rem, 2vw, 1.5rem) 1rem; background: none; color: var(--chalk) }
main { display: grid; grid-template-columns: minmax(0, 1fr) clamp(21rem, 30vw, 24.5rem); gap: 1rem }

@media (width < 62rem) {
  main { grid-template-columns: minmax(0, 1fr) }
}
