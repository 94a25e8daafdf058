.mat {
  container-type: size;
  position: relative;
  display: grid;
  place-items: center;
  overflow: hidden;
  border-radius: 18px;
  background: radial-gradient(circle at 50% 42%, #2d4870, var(--mat) 55%, #1b2d4a);
}

/* The drawing has to fill its element exactly, for the pointer's position to be right. */
#table { width: 100cqmin; height: 100cqmin; overflow: visible; touch-action: none; user-select: none; cursor: grab }
#table.holding { cursor: grabbing }

.crease, .landing, .wanted { fill: none; stroke-linecap: round; vector-effect: non-scaling-stroke }
.crease { stroke: #5fb4ff; stroke-width: 2.5px; stroke-dasharray: 10 8 }
.landing { stroke: #3d8fe0; stroke-width: 2px }
.wanted { stroke: var(--gold); stroke-width: 3.5px }
.stripe { fill: #5a8fd8; opacity: .75 }
.refused .crease { stroke: var(--gold) }
.tear { stroke: var(--gold); stroke-width: .16; stroke-linecap: round; filter: drop-shadow(0 0 .06px var(--night)) }
.blocked { fill: var(--gold); opacity: .8 }

@media (max-width: 60rem) {
  .mat { height: min(100vw - 1.5rem, 62dvh) }
}

#table :global(.guide path) { stroke-width: 3px }
#table :global(.guide .halo) { stroke-width: 6px }
#table :global(.guide .dashes) { stroke-dasharray: 10 8 }

.fingertip { fill: var(--gold); stroke: var(--ink); stroke-width: .06; animation: drag 2.4s ease-in-out infinite }

@keyframes drag {
  0% { translate: 0 0; opacity: 0 }
  15%, 25% { translate: 0 0; opacity: .9 }
  75%, 85% { translate: var(--travel); opacity: .9 }
  100% { translate: var(--travel); opacity: 0 }
}
