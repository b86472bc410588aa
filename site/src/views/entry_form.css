form { display: grid; grid-template-columns: minmax(0, 1fr); gap: 0.8rem }
footer { margin: 0; padding: 0; border: 0 }

.amounts { display: flex; flex-wrap: wrap; gap: 0.3rem 0.6rem }
.amounts label { flex: 1 1 6rem; min-width: 0 }
.amounts input { width: 100% }
.amounts small { flex-basis: 100%; color: var(--muted-foreground) }
.link { font-size: inherit }

.choices { display: grid; grid-template-columns: 1fr 1fr; gap: 0.35rem; margin: 0; padding: 0; border: 0 }

.choices label {
  display: flex;
  align-items: center;
  gap: 0.5rem;
  width: auto;
  padding: 0.4rem 0.6rem;
  border: 1px solid var(--border);
  border-radius: var(--radius);
  cursor: pointer;
}

.choices label:has(:checked) {
  border-color: var(--surface, var(--aboard));
  background: color-mix(in srgb, var(--surface, var(--aboard)) 12%, transparent);
}
