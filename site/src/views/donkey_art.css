.donkey {
  stroke: var(--ink);
  stroke-width: 3;
  stroke-linejoin: round;
  stroke-linecap: round;
  transition: translate 1.2s 0.3s ease-in-out;
}

.coat-clover { --coat: #a9a5a6; --mane: #57505a }
.coat-biscuit { --coat: #cf9f68; --mane: #7a4b28 }
.coat-plato { --coat: #8d97a8; --mane: #e9e6e0 }
.coat-nettle { --coat: #8a6450; --mane: #40302a }
.coat-duchess { --coat: #e6dcd6; --mane: #a08a96 }

.coat { fill: var(--coat) }
.shade { fill: color-mix(in srgb, var(--coat) 78%, var(--ink)) }
.mane { fill: var(--mane) }
.muzzle { fill: #f8eee0 }
.white { fill: #fff; stroke-width: 2 }
.mouth { fill: #8c2f2a }
.line { fill: none }
.blaze { fill: #f8eee0; stroke: none; opacity: 0.7 }
.inner-ear { fill: #eeb3ac; stroke: none }
.dark { fill: var(--ink); stroke: none }
.glint { fill: #fff; stroke: none }
.shadow { fill: #0003; stroke: none }

/* Everything that shows the donkey's leaning follows this one number. */
.ears-left { --lean: -1 }
.ears-level { --lean: 0 }
.ears-right { --lean: 1 }

.ear { transition: rotate 0.6s 0.2s cubic-bezier(0.3, 1.9, 0.5, 0.9) }
.left-ear { rotate: calc(var(--lean) * 46deg - 11deg) }
.right-ear { rotate: calc(var(--lean) * 46deg + 11deg) }
.head { transform-origin: 0 -130px; rotate: calc(var(--lean) * 5deg); transition: rotate 0.6s 0.2s }
.walked { translate: calc(var(--lean) * 104px) 0 }

.pupil { animation: dither 4s infinite }
.eye { transform-origin: 0 -203px; animation: blink 5.3s infinite }
.tail { transform-origin: 46px -112px; animation: swish 1.7s infinite alternate ease-in-out }
.walked .head { rotate: calc(var(--lean) * 16deg) }
.walked .pupil { animation: none; translate: calc(var(--lean) * 5px) 0 }
.walked .gait { animation: trot 0.3s 0.3s 4 }

@keyframes dither { 0%, 42%, 100% { translate: -4px 0 } 50%, 92% { translate: 4px 0 } }
@keyframes blink { 0%, 95%, 100% { scale: 1 1 } 97.5% { scale: 1 0.1 } }
@keyframes swish { to { rotate: -16deg } }
@keyframes trot { 25% { rotate: 3deg; translate: 0 -8px } 75% { rotate: -3deg } }
