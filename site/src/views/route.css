.route { margin: auto 3.25em 0; direction: ltr }

.sights { position: relative; height: 2.5em }
.sights > div { position: absolute; bottom: 1px; translate: -50% }
.sights > .base { right: 100%; bottom: -8px; translate: -0.3em }
.sights > .station { left: 100%; bottom: -8px; translate: 0.3em }
.depot { color: var(--depot) }
.depot.abandoned { color: var(--burned) }
.sights > .convoy { translate: none; pointer-events: none }
.convoy.homeward > div { scale: -1 1 }

/* The dot marks the exact place, since the picture shifts to stay between the buildings. */
.convoy::after {
  content: "";
  position: absolute;
  bottom: -11px;
  left: -6px;
  width: 12px;
  height: 12px;
  border: 2px solid var(--page);
  border-radius: 50%;
  background: var(--tractor);
}

@media (prefers-reduced-motion: no-preference) {
  .convoy, .convoy > div { transition: left 0.5s ease-out, translate 0.5s ease-out }
}

.ground { display: flex; height: 8px; overflow: hidden; border-radius: 4px }
.ground span { background: var(--surface) }

.places, .key { margin: 0; padding: 0; list-style: none; font-size: 0.75rem; color: var(--muted-foreground) }
.places { position: relative; height: 2rem }

.places li {
  position: absolute;
  max-width: 6.5rem;
  margin: 0;
  padding-top: 7px;
  overflow: hidden;
  translate: -50%;
  white-space: nowrap;
  text-overflow: ellipsis;
  background: linear-gradient(currentColor 0 0) top / 1px 6px no-repeat;
}

.terminus { font-weight: 700; color: var(--foreground) }

.key { display: flex; justify-content: center; gap: 0.9rem; white-space: nowrap }
.key li { margin: 0 }

@media (width < 66rem) {
  .places li:not(.terminus) { display: none }
}

@media (width < 40rem) {
  .route { font-size: 0.7rem }
  .places li { max-width: 5.5rem }
}
