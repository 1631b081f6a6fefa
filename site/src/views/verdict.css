.verdict {
  display: flex;
  flex-wrap: wrap;
  gap: 0.75rem 1.25rem;
  align-items: center;
  justify-content: center;
  min-height: 15.1rem;
  animation: appear 0.7s;
}

.secret { display: grid; flex: 3 1 14.3rem; gap: 0.4rem }
.onward { display: grid; flex: 1 1 8.5rem; gap: 0.6rem; text-align: center }
h3 { margin: 0; font-size: 1rem }
p { margin: 0; font-size: 0.85rem; line-height: 1.3 }
ul { display: grid; grid-template-columns: repeat(3, 4.5rem); gap: 0.4rem; margin: 0; padding: 0 }

li {
  display: flex;
  gap: 0.3rem;
  align-items: center;
  margin: 0;
  padding: 0.25rem 0.5rem;
  border-radius: 10px;
  background: var(--paper);
  color: var(--ink);
  font-size: 1.1rem;
  font-weight: 700;
}

.his-call span { white-space: nowrap }
.your-call { display: grid; gap: 0.4rem }
.your-call li { background: var(--hunch) }
h3 small { color: inherit; font: 400 0.85rem var(--font-sans) }

@keyframes appear { from { scale: 0.92; filter: blur(6px) } }
