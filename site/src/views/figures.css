.figures {
  display: grid;
  grid-template-columns: repeat(auto-fit, minmax(13rem, 1fr));
  gap: 1rem;
  margin: 0;
}

.figures .panel { gap: 0.15rem }
dt { font-size: 0.9rem; font-weight: 600 }
dd { margin: 0; font-size: 0.85rem; color: var(--muted-foreground) }
.figures .note { margin-top: 0.35rem; font-size: 0.75rem }
.note button { font-size: inherit; text-align: start; white-space: normal }

.value {
  font-size: 2rem;
  font-weight: 700;
  line-height: 1.25;
  letter-spacing: -0.02em;
  font-variant-numeric: tabular-nums;
  color: var(--foreground);
}

#offer .value { color: var(--delivered) }
.short .value { color: var(--destructive) }
