.choices { display: grid; grid-template-columns: 1fr 1fr; gap: 0.35rem; margin: 0; padding: 0; border: 0 }

.choices label {
  display: flex;
  align-items: center;
  gap: 0.5rem;
  width: auto;
  padding: 0.4rem 0.6rem;
  border: 1px solid var(--border);
  border-radius: var(--radius);
  cursor: pointer;
}

.choices label:has(:checked) {
  border-color: var(--surface, var(--aboard));
  background: color-mix(in srgb, var(--surface, var(--aboard)) 12%, transparent);
}
