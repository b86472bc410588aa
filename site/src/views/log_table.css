.conditions { --surface: var(--burned) }
small { display: block; overflow-wrap: anywhere }
