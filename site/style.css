@import "stet/look";

@palette { color: #1c5f96; gray: cool }

:root {
  --radius: 10px;
  --page: light-dark(#f1f6fa, #0e1620);
  --panel: light-dark(#fff, #16212e);

  /* Each place that fuel can be has one color throughout the page. */
  --aboard: light-dark(#1c6fb0, #6db7f0);
  --burned: light-dark(#98a5b3, #5d6c7d);
  --delivered: light-dark(#14805e, #4fcf9f);
  --depot: light-dark(#e08a0b, #f3b24a);
  --tractor: #d1402a;
}

body { background: var(--page) }

[data-surface="ice"] { --surface: light-dark(#1fb3cf, #52d2ea) }
[data-surface="firm"] { --surface: light-dark(#4674bd, #7ea5ea) }
[data-surface="sastrugi"] { --surface: light-dark(#8b57c4, #bb92ec) }
[data-surface="soft"] { --surface: light-dark(#dd6b93, #f09ab9) }

.panel {
  display: grid;
  grid-template-columns: minmax(0, 1fr);
  align-content: start;
  gap: 0.9rem;
  padding: 1.1rem 1.25rem 1.25rem;
  border: 1px solid var(--border);
  border-radius: 14px;
  background: var(--panel);
}

.panel h2 { margin: 0; font-size: 1.05rem }
.panel hgroup p { margin: 0.1rem 0 0; font-size: 0.85rem; color: var(--muted-foreground) }

.swatch {
  display: inline-block;
  width: 0.7em;
  height: 0.7em;
  margin-inline-end: 0.45em;
  border-radius: 3px;
  background: var(--surface);
}
