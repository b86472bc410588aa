#report { gap: 0.6rem }
header { display: flex; flex-wrap: wrap; align-items: center; justify-content: space-between; gap: 0.5rem }
p { margin: 0 }

@media print {
  button { display: none }
}
