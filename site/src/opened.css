.opened {
  display: grid;
  grid-template-columns: minmax(0, min(38vw, 100dvh - 15rem)) minmax(0, 1fr);
  grid-template-rows: auto 1fr;
  align-items: start;
  gap: 1.5rem;
  max-width: 100rem;
  margin-inline: auto;
  padding: 0 1.5rem 1.5rem;
}

.sheet { position: sticky; top: 1rem; grid-row: span 2; display: grid; gap: .9rem }
#sheet { width: 100%; border-radius: 18px; background: var(--mat) }

.pattern { animation: appear .6s ease-out }
@keyframes appear { from { opacity: 0 } }

.shows-red { fill: #f6c0b4 }
.shows-white { fill: #d6e2f2 }
.pattern [class^="shows"] { mix-blend-mode: multiply }

.bend { fill: none; stroke-width: .13; stroke-linecap: round }
.valley { stroke: #1f6fd0; stroke-dasharray: .22 .3; stroke-dashoffset: .11 }
.mountain { stroke: #b3220f }
.reopened { stroke: #8a8478; stroke-width: .07 }

.legend { display: flex; flex-wrap: wrap; justify-content: center; gap: .4rem 1rem; margin: 0; padding: 0; list-style: none }
.legend li { display: flex; align-items: center; gap: .4rem; margin: 0; color: var(--mist); font-size: .85rem }
.legend svg { width: 2rem; border-radius: 3px; background: var(--paper-white) }

.onward { display: flex; flex-wrap: wrap; gap: .5rem }
.onward a { flex: 1 }

@media (max-width: 60rem) {
  .opened { grid-template-columns: minmax(0, 1fr); padding-inline: .75rem }
  .sheet { position: static; grid-row: auto; width: min(100%, 32rem); margin-inline: auto }
}

/* On paper, the crease pattern comes last, and is kept on one page with its legend. */
@media print {
  .opened { display: flex; flex-direction: column; align-items: stretch; padding: 0 }
  .sheet { position: static; order: 1; width: 100%; break-inside: avoid; print-color-adjust: exact }
  #sheet { background: none }
  .legend li { color: var(--ink) }
  .onward { display: none }
}

/* A sheet as wide as this page would be taller than it. The rest of the height is the legend's. */
@media print and (orientation: landscape) {
  #sheet { max-height: calc(100vh - 4rem) }
}
