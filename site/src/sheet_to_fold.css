.to-fold { padding: 1.4rem 1.5rem; border-radius: 18px; background: var(--paper-white); color: var(--ink) }

header { display: flex; flex-wrap: wrap; align-items: start; gap: .75rem }
hgroup { flex: 1 1 16rem }
h2 { margin: 0; font: 700 1.6rem var(--font-heading) }
header p { margin: .2rem 0 0; color: #525c75 }
header button { background: #e9e2d2 }

.pages { display: grid; grid-template-columns: repeat(auto-fit, minmax(min(17rem, 100%), 1fr)); gap: 1rem; margin-top: 1.1rem }

@media print {
  .to-fold:not(.chosen), header { display: none }
  .to-fold { padding: 0; background: none }
  .pages { display: block; margin: 0 }
}
