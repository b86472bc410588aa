.bar { display: flex; height: 1.1rem; overflow: hidden; border-radius: 6px }

.account-burned { background: var(--burned) }
.account-delivered { background: var(--delivered) }
.account-depots { background: var(--depot) }
.account-aboard { background: var(--aboard) }

dl {
  display: grid;
  grid-template-columns: repeat(auto-fit, minmax(7.5rem, 1fr));
  gap: 0.6rem 1rem;
  margin: 0;
}

dt { font-size: 0.85rem; font-weight: 400; color: var(--muted-foreground) }
dd { margin: 0; font-size: 1.1rem; font-weight: 600; font-variant-numeric: tabular-nums }
