.mat {
  container-type: size;
  position: relative;
  display: grid;
  place-items: center;
  overflow: hidden;
  border-radius: 18px;
  background: radial-gradient(circle at 50% 42%, #2d4870, var(--mat) 55%, #1b2d4a);
}

/* A finished picture is lit from behind, and loses its grid. */
.mat::before {
  content: "";
  position: absolute;
  inset: 0;
  background:
    radial-gradient(circle, rgb(255 212 121 / .5), transparent 62%),
    repeating-conic-gradient(rgb(255 212 121 / .09) 0 7.5deg, transparent 0 15deg);
  opacity: 0;
  transition: opacity .3s;
}

.mat.solved::before { opacity: 1; transition: opacity .8s .45s }
.mat.solved :global(.grid) { opacity: 0; transition: opacity .8s }
.mat.solved #table { animation: bow .7s .55s ease-in-out }

@keyframes bow { 40% { scale: 1.06; rotate: -2deg } }

/* The drawing has to fill its element exactly, for the pointer's position to be right. */
#table { position: relative; width: 100cqmin; height: 100cqmin; overflow: visible; touch-action: none; user-select: none; cursor: grab }
#table:focus { outline: none }
.mat:has(#table:focus-visible) { outline: 2px solid var(--mist) }
.cursor { fill: var(--gold); stroke: var(--ink); stroke-width: .08 }
#table.holding { cursor: grabbing }

@media (max-width: 60rem) {
  /* This leaves room on a phone for the card above and the controls below. */
  .mat { height: clamp(15rem, 100dvh - 22.5rem, 100vw - 1.5rem) }
}
