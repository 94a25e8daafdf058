.mat {
  container-type: size;
  position: relative;
  display: grid;
  place-items: center;
  overflow: hidden;
  border-radius: 18px;
  background: radial-gradient(circle at 50% 42%, #2d4870, var(--mat) 55%, #1b2d4a);
}

/* The drawing has to fill its element exactly, for the pointer's position to be right. */
#table { width: 100cqmin; height: 100cqmin; overflow: visible; touch-action: none; user-select: none; cursor: grab }
#table:focus { outline: none }
.mat:has(#table:focus-visible) { outline: 2px solid var(--mist) }
.cursor { fill: var(--gold); stroke: var(--ink); stroke-width: .08 }
#table.holding { cursor: grabbing }

@media (max-width: 60rem) {
  .mat { height: min(100vw - 1.5rem, 62dvh) }
}
