@import "stet/look";

@palette { color: #1c5f96; gray: cool }

:root {
  --radius: 10px;
  --page: #f1f6fa;
  --panel: #fff;
  --background: var(--panel);
  --popover: var(--panel);

  /* Each place that fuel can be has one color throughout the page, and so does each surface. */
  --aboard: #1c6fb0;
  --burned: #98a5b3;
  --delivered: #14805e;
  --depot: #e08a0b;

  --ice: #1fb3cf;
  --firm: #4674bd;
  --sastrugi: #8b57c4;
  --soft: #dd6b93;

  --sky-high: #a9cdec;
  --sky-middle: #d9e0f2;
  --sky-low: #ffe3cc;
  --far-hills: #cdd3ea;
  --near-hills: #aebbdc;
  --sunlit-hills: #fdeee6;
  --steel: #17293d;
  --tractor: #d1402a;
}

@media screen and (prefers-color-scheme: dark) {
  :root {
    --page: #0e1620;
    --panel: #16212e;
    --card: #0e1620;
    --border: #2a394b;
    --secondary: #223144;
    --aboard: #6db7f0;
    --burned: #5d6c7d;
    --delivered: #4fcf9f;
    --depot: #f3b24a;
    --ice: #52d2ea;
    --firm: #7ea5ea;
    --sastrugi: #bb92ec;
    --soft: #f09ab9;
    --sky-high: #0f1c38;
    --sky-middle: #2c3563;
    --sky-low: #a8667a;
    --far-hills: #454b75;
    --near-hills: #323c62;
    --sunlit-hills: #8a6f8c;
    --steel: #8698ad;
  }
}

html, body { background: var(--page) }

/* A name that the leader chooses may be one long word. */
p, dt, dd, [role="tooltip"], .toasts { overflow-wrap: anywhere }

[data-surface="ice"] { --surface: var(--ice) }
[data-surface="firm"] { --surface: var(--firm) }
[data-surface="sastrugi"] { --surface: var(--sastrugi) }
[data-surface="soft"] { --surface: var(--soft) }

.panel {
  display: grid;
  grid-template-columns: minmax(0, 1fr);
  align-content: start;
  gap: 0.9rem;
  padding: 1.1rem 1.25rem 1.25rem;
  border: 1px solid var(--border);
  border-radius: 14px;
  background: var(--panel);
}

.panel h2 { margin: 0; font-size: 1.05rem }
.panel hgroup p { margin: 0.1rem 0 0; font-size: 0.85rem; color: var(--muted-foreground) }

.swatch {
  display: inline-block;
  width: 0.7em;
  height: 0.7em;
  margin-inline-end: 0.45em;
  border-radius: 3px;
  background: var(--surface);
}

/* On the right, they would cover the button that logs a day. */
.toasts { --toasts-inset: auto auto 1rem 1rem }
