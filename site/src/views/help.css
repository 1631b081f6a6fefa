.help { width: 38rem }
h2 { outline: none; font-size: 1.5rem }
ol { display: grid; gap: 0.6rem; margin: 0.75rem 0; padding-left: 1.25rem; list-style: decimal }
li::marker { color: var(--risk); font-weight: 700 }
button { display: flex; margin: 1rem auto 0 }
