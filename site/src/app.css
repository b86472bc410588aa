main, .answers, .workings, .records {
  display: grid;
  grid-template-columns: minmax(0, 1fr);
  align-content: start;
  gap: 1rem;
}

main { max-width: 84rem; margin: 0 auto; padding: 0.75rem clamp(0.75rem, 3vw, 2rem) 3rem }
.alert { margin: 0 }

.notice {
  display: flex;
  flex-wrap: wrap;
  align-items: center;
  gap: 0.5rem 1rem;
  padding: 0.6rem 0.75rem 0.6rem 1.25rem;
  border-radius: 14px;
  font-size: 0.85rem;
  background: color-mix(in srgb, var(--aboard) 12%, transparent);
}

.notice span { flex: 1 1 18rem }

@media screen and (width >= 66rem) {
  main { grid-template-columns: minmax(0, 1fr) 22rem; grid-template-rows: auto 1fr }
  aside { grid-area: 1 / 2 / 3 }
  .records { grid-column: 1 / -1 }
}

@media print {
  aside { display: none }
}
