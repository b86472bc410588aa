.charts { display: grid; grid-template-columns: repeat(auto-fit, minmax(min(20rem, 100%), 1fr)); gap: 1rem }

#way-out :global(.callout) { --pin: var(--aboard) }
#way-home :global(.callout) { --pin: var(--destructive) }

polyline { stroke: var(--aboard) }
polyline.projected { stroke-dasharray: 5 4 }
polygon.logged { fill: var(--aboard); opacity: 0.22 }
polygon.projected { fill: var(--aboard); opacity: 0.07 }
polygon.hopeful { fill: var(--delivered); opacity: 0.25 }
rect.floor { fill: var(--tractor); opacity: 0.22 }

.legend {
  display: flex;
  flex-wrap: wrap;
  gap: 0.2rem 0.9rem;
  margin: 0;
  padding: 0;
  font-size: 0.75rem;
  color: var(--muted-foreground);
}

li { display: flex; align-items: center; gap: 0.35rem; margin: 0 }
li::before { content: ""; width: 1.1rem }
li.logged::before { border-top: 2px solid var(--aboard) }
li.projected::before { border-top: 2px dashed var(--aboard) }
li.hopeful::before { height: 0.6rem; background: var(--delivered); opacity: 0.3 }
li.floor::before { height: 0.6rem; background: var(--tractor); opacity: 0.3 }
