.face {
  display: grid;
  grid-template-rows: 1fr auto;
  height: 100%;
  padding: 0.55rem;
  border-radius: 12px;
  background: var(--paper);
  color: var(--ink);
  outline: 1.5px solid var(--rule);
  outline-offset: -5px;
  box-shadow: 0 6px 16px #0008;
  animation: flip 0.3s ease-out;
}

.pips { display: flex; flex-wrap: wrap; place-content: center; font-size: 1.3rem }
.pips.few { font-size: 1.85rem }
p { margin: 0; font-size: 0.75rem; font-weight: 700; line-height: 1.2; text-align: center; text-wrap: balance }

@keyframes flip { from { transform: perspective(30rem) rotateY(90deg) scale(1.15) } }

@media (forced-colors: active) {
  .face { outline-offset: -1px }
}
