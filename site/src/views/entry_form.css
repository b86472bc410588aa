form { display: grid; grid-template-columns: minmax(0, 1fr); gap: 0.8rem }
footer { margin: 0; padding: 0; border: 0 }

.amounts { display: flex; flex-wrap: wrap; gap: 0.3rem 0.6rem }
.amounts label { flex: 1 1 6rem; min-width: 0 }
.amounts input { width: 100% }
.unused { color: var(--warning) }
