.tools { display: flex; flex-wrap: wrap; align-items: center; gap: .5rem .75rem }
.history { display: flex; margin-inline-start: auto }
.lift { display: flex; align-items: center; gap: .6rem }
.lift > span { color: var(--mist) }
.lift button { min-width: 2.5rem }
.lift select { width: auto; border-color: transparent; background-color: var(--secondary) }
.lift select.chosen { background-color: var(--paper-white); color: var(--ink) }
.hinted { box-shadow: 0 0 0 3px var(--gold) }
