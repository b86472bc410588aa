.toolbar { display: flex; gap: 0.4rem }

@media print {
  .toolbar { display: none }
}
