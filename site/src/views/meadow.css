.sun { fill: #fff3b8; stroke: #fff3b866; stroke-width: 22; translate: var(--sun); transition: translate 1.5s }
.clouds { fill: #fff; opacity: 0.75; animation: drift 50s infinite alternate ease-in-out }
.far { fill: color-mix(in srgb, #86b784 65%, var(--sky)) }
.tree { fill: color-mix(in srgb, #47825a 75%, var(--sky)) }
.near { fill: color-mix(in srgb, #8fbd62 82%, var(--sky)) }
.grass { fill: color-mix(in srgb, #a6c958 85%, var(--sky)) }
.dust { fill: color-mix(in srgb, #ecd08f 88%, var(--sky)) }
.fence { stroke: #fbf3dd; stroke-width: 5; stroke-linecap: round; opacity: 0.7 }
.string { fill: none; stroke: var(--ink); stroke-width: 1.5 }
.flag-0 { fill: #d1432b }
.flag-1 { fill: #fdf6e3 }
.flag-2 { fill: #f5c34b }
.flag-3 { fill: #2f7f86 }

@keyframes drift { to { translate: 90px 0 } }
