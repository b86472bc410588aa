label { display: flex; align-items: center; gap: 0.6rem; font-size: 0.8rem; font-weight: 600 }
input { flex: 1; width: 6rem }

@media print {
  label { display: none }
}
