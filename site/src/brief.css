.brief { display: flex; flex-direction: column; gap: 1rem }

.goal-card {
  position: relative;
  display: grid;
  grid-template-columns: 1fr auto;
  align-items: baseline;
  gap: .6rem .5rem;
  padding: .75rem;
  border-radius: 12px;
  background: var(--paper-white);
  color: var(--ink);
  box-shadow: 0 10px 24px rgb(0 0 0 / .4);
  rotate: -1.2deg;
}

.goal-card :global(svg) { grid-column: 1 / -1 }
.goal-card h2 { margin: 0; font: 700 1.3rem var(--font-heading) }
.goal-card p { margin: 0; font-size: .9rem; white-space: nowrap }
.goal-card.blank { display: block }
.goal-card.blank p { margin-top: .3rem; white-space: normal }

.seal {
  position: absolute;
  top: -.6rem;
  right: -.7rem;
  padding: .25rem .7rem;
  border-radius: 6px;
  background: var(--gold);
  font: 700 1rem var(--font-heading);
  box-shadow: 0 2px 8px rgb(0 0 0 / .35);
  rotate: 8deg;
  animation: stamp .35s .45s ease-in backwards;
}

@keyframes stamp { from { scale: 2.6; opacity: 0 } }

.standing { display: flex; flex-direction: column; gap: .75rem }

.figures { display: flex; justify-content: space-between; margin: 0 }
.figures div + div { text-align: end }
.figures dt { color: var(--mist); font-size: .85rem }
.figures dd { margin: 0; font: 700 1.9rem/1.1 var(--font-heading) }

.meter { height: 6px; margin-top: -.25rem; border-radius: 3px; background: var(--mat) }
.meter div { height: 100%; border-radius: inherit; background: var(--gold); transition: width .5s }

.aids { display: flex; gap: .5rem }
.aids > * { flex: 1 }

@media (max-width: 60rem) {
  .brief { flex-direction: row; align-items: center }
  .goal-card { flex: 0 0 7.5rem; gap: .2rem; padding: .4rem .4rem .25rem }
  .goal-card.blank { flex-basis: 11rem; padding: .6rem }
  .goal-card h2 { font-size: .85rem; line-height: 1.1 }
  .goal-card p { font-size: .75rem }
  .standing { flex: 1; gap: .4rem; min-width: 0; max-width: 22rem }
  .figures div { display: flex; align-items: baseline; gap: .4rem }
  .figures dd { font-size: 1.3rem }
  .meter { margin: 0 0 .2rem }
  .seal { right: -.3rem; font-size: .8rem }
  .aids > * { padding-inline: .4rem }
}
