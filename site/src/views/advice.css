small { flex-basis: 100%; color: var(--muted-foreground) }
.link { font-size: inherit }
