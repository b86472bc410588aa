.plan { width: min(44rem, 100vw - 1rem); max-width: none }

form { display: grid; grid-template-columns: minmax(0, 1fr); gap: 0.7rem; max-width: none }
hgroup { margin-top: 0.6rem }
h3 { margin: 0; font-size: 1rem }
hgroup p { margin: 0; font-size: 0.85rem }
input, select { width: 100%; min-width: 0 }

/* The footer covers what's behind it. So it comes after any message at the form's end. A field is
   scrolled to before its message is drawn, so there has to be room for that below its group. */
footer { order: 2; flex-wrap: wrap; position: sticky; bottom: 0; background: var(--popover); box-shadow: 0 2rem var(--popover) }
footer .alert { flex-basis: 100%; margin: 0 }
input, select, form :global(.form-error) { scroll-margin-bottom: 16rem }
.fields:last-of-type { padding-bottom: 3.5rem }

.fields { display: grid; grid-template-columns: repeat(3, minmax(0, 1fr)); align-items: end; gap: 0.7rem }

.legs { display: grid; gap: 0.35rem }
.leg { display: grid; grid-template-columns: minmax(0, 3fr) minmax(3.4rem, 1fr) minmax(0, 2.4fr) 1.75rem 1.75rem; align-items: center; gap: 0.3rem }
.leg span { font-size: 0.85rem }

/* A message gets a row of its own, below the fields. */
form :global(.field-error) { grid-column: 1 / -1; order: 1 }

@media (width < 40rem) {
  .fields { grid-template-columns: repeat(2, minmax(0, 1fr)) }
}
