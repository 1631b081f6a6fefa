.scene {
  display: block;
  width: 100%;
  max-height: max(15rem, 100dvh - 30.5rem);
  background: linear-gradient(var(--sky), var(--horizon) 60%);
  user-select: none;
}

/* The day passes from morning to dusk as the donkeys take their turns. */
.hour-0 { --sky: #a5d8ea; --horizon: #fdf0cd; --sun: 90px 140px }
.hour-1 { --sky: #82c8ec; --horizon: #e0f3f4; --sun: 215px 100px }
.hour-2 { --sky: #74b6e6; --horizon: #e9f2dc; --sun: 610px 100px }
.hour-3 { --sky: #e8a875; --horizon: #fde7a9; --sun: 700px 135px }
.hour-4 { --sky: #58498c; --horizon: #f7a072; --sun: 735px 180px }

.speech path { fill: var(--paper); stroke: var(--ink); stroke-width: 2.5; stroke-linejoin: round }
.speech text { fill: var(--ink); font: 21px Arial, sans-serif; text-anchor: middle }

.shower circle { fill: var(--gold); stroke: #a87a16; stroke-width: 3; animation: fall 1.1s ease-in }

.bray {
  fill: var(--risk);
  stroke: var(--paper);
  stroke-width: 9;
  stroke-linejoin: round;
  paint-order: stroke;
  font: italic 700 46px var(--font-heading);
  text-anchor: middle;
  animation: burst 0.5s cubic-bezier(0.3, 1.8, 0.5, 1);
}

@keyframes fall { to { translate: 0 450px } }
@keyframes burst { from { scale: 0.2 } }
