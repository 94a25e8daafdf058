.rack { display: flex; flex-direction: column; gap: .6rem; margin: -4px -8px; padding: 4px 8px; overflow-y: auto }
.rack header { display: flex; align-items: baseline; justify-content: space-between }
.rack h2 { margin: 0; font: 700 1.1rem var(--font-heading) }
.rack p { margin: 0; color: var(--mist); font-size: .85rem }

.rack ul {
  display: grid;
  grid-template-columns: repeat(auto-fill, minmax(4.5rem, 1fr));
  gap: .6rem .55rem;
  margin: 0;
  padding: 0;
  list-style: none;
}

.rack ul + header { margin-top: .4rem }
.rack li { margin: 0 }
.rack a { position: relative; display: block; color: var(--mist); text-decoration: none }
.rack a :global(.picture) { transition: translate .15s }
.rack a :global(.grid) { display: none }
.rack a:hover, .rack a[aria-current] { color: var(--paper-white) }
.rack a:hover :global(.picture) { translate: 0 -2px }
.rack a[aria-current] :global(.picture) { outline: 2px solid var(--paper-white) }

.name { display: block; margin-top: .25rem; font-size: .78rem; line-height: 1.15; text-align: center }

.award {
  position: absolute;
  top: -.3rem;
  right: -.3rem;
  display: grid;
  place-items: center;
  width: 1.3rem;
  height: 1.3rem;
  border-radius: 50%;
  background: var(--mist);
  color: var(--ink);
}

.award :global(svg) { width: .85rem; height: .85rem; stroke-width: 3 }
.award.at-par { background: var(--gold) }
.award.at-par :global(svg) { fill: currentColor; stroke-width: 1 }

.white { fill: var(--paper-white) }
.red { fill: var(--paper-red) }
