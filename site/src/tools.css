.tools { display: flex; flex-wrap: wrap; align-items: center; gap: .5rem .75rem }
.history { display: flex; margin-inline-start: auto }
.lift { display: flex; align-items: center; gap: .6rem }
.lift > span { color: var(--mist) }
.lift button { min-width: 2.5rem }
.lift select { width: auto }

.advice { flex-basis: 100%; min-height: 1.5em; margin: 0; color: var(--mist); text-align: center }
.advice.refusal { color: var(--gold) }

@media (max-width: 60rem) {
  .advice { min-height: 3em; font-size: .92rem }
}
