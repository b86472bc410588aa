.halves { display: grid; grid-template-columns: repeat(auto-fit, minmax(min(30rem, 100%), 1fr)); gap: 1.25rem 2rem }
.halves > * { min-width: 0; margin: 0 }

h3 { margin: 0; font-size: 0.95rem }
dl { display: flex; flex-wrap: wrap; gap: 0.6rem 2rem; margin: 0 }
dt, figcaption { margin: 0; font-size: 0.85rem; font-weight: 400; color: var(--muted-foreground) }
dd { margin: 0; font-size: 1.1rem; font-weight: 600 }

polyline { stroke: var(--surface); opacity: 0.6 }
.unseen { stroke-dasharray: 5 4 }
polyline[data-trip="return_trip"] { stroke-dasharray: 0 6; stroke-linecap: round; opacity: 1 }
polyline[data-trip="return_trip"].unseen { opacity: 0.4 }

.dot {
  position: absolute;
  width: 12px;
  height: 12px;
  border: 1.5px solid var(--panel);
  border-radius: 50%;
  background: var(--surface);
  translate: -50% 50%;
}

.dot[data-trip="return_trip"] { border: 2.5px solid var(--surface); background: var(--panel) }
