main, .answers, .workings, .records {
  display: grid;
  grid-template-columns: minmax(0, 1fr);
  align-content: start;
  gap: 1rem;
}

main { max-width: 84rem; margin: 0 auto; padding: 0.75rem clamp(0.75rem, 3vw, 2rem) 3rem }

@media screen and (width >= 66rem) {
  main { grid-template-columns: minmax(0, 1fr) 22rem; grid-template-rows: auto 1fr }
  aside { grid-area: 1 / 2 / 3 }
  .records { grid-column: 1 / -1 }
}

@media print {
  aside { display: none }
}
