.toolbar { display: flex; justify-content: space-between; gap: 0.4rem }

@media print {
  .toolbar { display: none }
}
