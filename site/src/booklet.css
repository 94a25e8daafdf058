.booklet header { margin-bottom: 1.1rem }
.actions { display: flex; flex-wrap: wrap; gap: .5rem }

.panels { display: grid; grid-template-columns: repeat(auto-fill, minmax(min(10.5rem, 44%), 1fr)); gap: 1rem }

figure { position: relative; margin: 0; break-inside: avoid }
/* The padding keeps the whole drawing below the step's number. */
figure > svg[role="img"] { display: block; width: 100%; padding: 1.4rem .25rem 0; border-radius: 10px; background: #d3deed }
.finished > svg[role="img"] { background: var(--mat) }
figcaption { margin-top: .4rem; color: var(--ink); font-size: .9rem; line-height: 1.3 }

.step :global(.layer .edge) { stroke: var(--ink); stroke-width: 1.2px }
figure :global(.layer .shade) { opacity: .6 }

.lands, .ruler path { fill: none; stroke-linecap: round; vector-effect: non-scaling-stroke }
.lands { stroke: var(--ink); stroke-width: 1.6px; stroke-dasharray: 0 3.2; opacity: .65 }
.ruler { stroke: #08703f }
.ruler .backing { stroke: rgb(255 255 255 / .8); stroke-width: 3.5px }
.ruler .depth { stroke-width: 1.6px }
.ruler .extension { stroke-width: .8px }

.step-number {
  position: absolute;
  top: -.35rem;
  left: -.35rem;
  display: grid;
  place-items: center;
  min-width: 1.7rem;
  height: 1.7rem;
  border-radius: 1rem;
  background: var(--ink);
  color: var(--paper-white);
  font-weight: 700;
}

.turn-sign {
  position: absolute;
  top: -.35rem;
  left: 1.6rem;
  width: 2.4rem;
  height: 1.7rem;
  padding: .15rem .25rem;
  border-radius: 1rem;
  background: var(--gold);
  fill: none;
  stroke: var(--ink);
  stroke-width: 2;
  stroke-linecap: round;
  stroke-linejoin: round;
}

.finished .turn-sign { left: -.35rem }

/* A caption has to be last in its figure, but the buttons line up below the captions. */
@media screen {
  .step { display: flex; flex-direction: column }
  .controls { order: 1; margin-top: auto; padding-top: .4rem }
  .controls :global(button) { max-width: 100%; padding-inline: .5rem; font-size: .8rem }
}

@media print {
  .booklet { padding: .5rem; print-color-adjust: exact }
  .actions, .controls { display: none }

  /* Three rows fit on a page. A number that stuck out of its figure would be cut by a page break. */
  .panels { grid-template-columns: repeat(3, 1fr); row-gap: .4rem }
  figure { padding-top: .35rem }
  figure > svg[role="img"] { height: 54mm }
  figcaption { font-size: .8rem }
  .step-number, .turn-sign { top: 0 }
  figure > svg[role="img"], .finished > svg[role="img"] { background: #e8eef6 }
  .finished :global(.layer .edge) { stroke: var(--ink) }
}
