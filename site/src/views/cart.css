.shadow { fill: #0003 }
.wood, .wheel, .spokes { stroke: var(--ink); stroke-width: 3; stroke-linejoin: round }
.wood { fill: #b5532f }
.wheel { fill: #e0b36c }
.spokes { stroke-width: 2 }
.sign { fill: var(--paper) }
text { fill: var(--ink); font-size: 23px; font-weight: 700; text-anchor: middle }

.clickable { cursor: pointer }
.clickable:hover .wood { fill: var(--gold) }

.cart-left { --thrown-from: 120px }
.cart-right { --thrown-from: -120px }
.piece { animation: land 0.4s ease-in }

@keyframes land {
  from { translate: var(--thrown-from) -110px; scale: 0.3 }
  75% { translate: 0 3px; scale: 1 }
}
