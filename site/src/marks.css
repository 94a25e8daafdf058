.crease, .landing, .wanted { fill: none; stroke-linecap: round; vector-effect: non-scaling-stroke }
.crease { stroke: #5fb4ff; stroke-width: 2.5px; stroke-dasharray: 10 8 }
.landing { stroke: #3d8fe0; stroke-width: 2px }
.wanted { stroke: var(--gold); stroke-width: 3.5px }
.stripe { fill: #5a8fd8; opacity: .75 }
.crease.refused { stroke: var(--gold) }
.tear { stroke: var(--gold); stroke-width: .16; stroke-linecap: round; filter: drop-shadow(0 0 .06px var(--night)) }
.blocked { fill: var(--gold); opacity: .8 }

.hint :global(.guide path) { stroke-width: 3px }
.hint :global(.guide .halo) { stroke-width: 6px }
.hint :global(.guide .dashes) { stroke-dasharray: 10 8 }

.fingertip { fill: var(--gold); stroke: var(--ink); stroke-width: .06; animation: drag 2.4s ease-in-out infinite }

@keyframes drag {
  0% { translate: 0 0; opacity: 0 }
  15%, 25% { translate: 0 0; opacity: .9 }
  75%, 85% { translate: var(--travel); opacity: .9 }
  100% { translate: var(--travel); opacity: 0 }
}
