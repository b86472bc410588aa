.conditions { --surface: var(--burned) }
small { display: block; overflow-wrap: anywhere }
h2 { margin-bottom: 0.9rem }
