svg { display: block; max-width: none }

.backdrop { position: absolute; inset: auto 0 0; z-index: -1; width: 100%; height: 260px }
.halo { fill: none; stroke: #fff; stroke-width: 3; opacity: 0.4; filter: blur(1.5px) }
.glow { fill: #fff6dc; opacity: 0.85; filter: blur(6px) }
.sun { fill: #fff }
.far { fill: var(--far-hills) }
.near { fill: var(--near-hills) }
.lit { fill: var(--sunlit-hills) }
.snow { fill: var(--page) }

.tractor { width: 6.5em }
.flag { width: 1.5em }
.building { width: 2.75em }

.solid { fill: var(--steel) }
.line { fill: none; stroke: var(--steel); stroke-width: 1.6; stroke-linecap: round }
.body { fill: var(--tractor) }
.glass { fill: #dcecf7 }
.window { fill: #ffd479 }
.bladder { fill: var(--aboard) }
