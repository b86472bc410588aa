header {
  position: relative;
  isolation: isolate;
  overflow: hidden;
  background: linear-gradient(
    var(--sky-high),
    var(--sky-middle) 35%,
    var(--sky-low) calc(100% - 80px),
    var(--page) calc(100% - 40px)
  );
}

.scene {
  display: flex;
  flex-direction: column;
  gap: 2rem;
  max-width: 84rem;
  min-height: 250px;
  margin: 0 auto;
  padding: 1.25rem clamp(0.75rem, 3vw, 2rem) 0.25rem;
}

.top { display: flex; flex-wrap: wrap; align-items: start; justify-content: space-between; gap: 0.75rem }

.controls { display: grid; gap: 0.5rem }

hgroup { min-width: 0 }
hgroup > * { margin: 0; color: var(--foreground); overflow-wrap: anywhere }
h1 { font-size: clamp(1.6rem, 4vw, 2.3rem); line-height: 1.2; letter-spacing: -0.02em }
.kicker { font-size: 0.72rem; font-weight: 700; letter-spacing: 0.14em; text-transform: uppercase }
