.size { display: flex; flex-wrap: wrap; align-items: center; gap: .25rem .6rem; margin-bottom: 1.1rem }
.size .input { width: 6rem }
.size span { color: var(--faded-ink) }
.size p { margin: 0; font-size: .9rem }

@media print {
  .size { display: none }
}
