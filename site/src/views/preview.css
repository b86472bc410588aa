.preview { display: grid; gap: 0.25rem; padding: 0.6rem 0.75rem; border-radius: var(--radius); background: var(--page) }

p { margin: 0; font-size: 0.85rem; text-wrap: wrap }
[data-tone="caution"] { color: var(--warning) }
[data-tone="refusal"] { font-weight: 600; color: var(--destructive) }
