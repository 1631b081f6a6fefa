.crib { display: flex; margin: 0; padding: 0.2rem 0; background: var(--paper); color: var(--ink); font-size: 0.85rem; font-weight: 700 }
span { display: flex; flex: 1; gap: 0.3rem; align-items: center; justify-content: center; white-space: nowrap }

@media (width >= 62rem) {
  .crib { display: none }
}
