.plot { padding: 1.7rem 0.3rem 0 3.4rem; font-size: 0.75rem; color: var(--muted-foreground); direction: ltr }

.frame { position: relative; height: 12.5rem; container-type: inline-size }

/* An SVG counts downward, and a chart upward. */
svg { position: absolute; inset: 0; width: 100%; height: 100%; overflow: visible; scale: 1 -1 }

svg :global(polyline) { fill: none; stroke-width: 2.5; stroke-linejoin: round; vector-effect: non-scaling-stroke }

.level { position: absolute; width: 100%; border-top: 1px solid var(--border) }
.level.zero { border-color: var(--input) }
.level span { position: absolute; right: calc(100% + 0.5rem); translate: 0 -50%; white-space: nowrap }

.ends { display: flex; justify-content: space-between; gap: 1rem; margin-top: 0.4rem; overflow-wrap: anywhere }

.pin {
  position: absolute;
  top: -0.4rem;
  width: 1px;
  background: var(--pin, var(--foreground));
  pointer-events: none;
}

.pin::after {
  content: "";
  position: absolute;
  bottom: -4.5px;
  left: -4px;
  width: 9px;
  height: 9px;
  border-radius: 50%;
  background: inherit;
}

.pin span {
  position: absolute;
  bottom: 100%;
  padding: 0.05rem 0.45rem;
  border-radius: 3px;
  width: max-content;
  max-width: 100cqw;
  font-weight: 600;
  overflow-wrap: anywhere;
  color: var(--panel);
  background: inherit;
}
