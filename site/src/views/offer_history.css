figure { --pin: var(--delivered); margin: 0 }
figcaption { margin: 0 0 0.5rem; font-size: 0.85rem; color: var(--muted-foreground) }

.totals { stroke: var(--delivered) }
.request { stroke: var(--burned); stroke-dasharray: 5 4 }
