.advice { flex-basis: 100%; min-height: 1.5em; margin: 0; color: var(--mist); text-align: center }
.advice.refusal { color: var(--gold) }

@media (max-width: 60rem) {
  .advice { min-height: 3em; font-size: .92rem }
}
