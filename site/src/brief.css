.brief { display: flex; flex-direction: column; gap: 1rem }

.goal-card {
  display: grid;
  grid-template-columns: 1fr auto;
  align-items: baseline;
  gap: .6rem .5rem;
  padding: .75rem;
  border-radius: 12px;
  background: var(--paper-white);
  color: var(--ink);
  box-shadow: 0 10px 24px rgb(0 0 0 / .4);
  rotate: -1.2deg;
}

.goal-card :global(svg) { grid-column: 1 / -1 }
.goal-card h2 { margin: 0; font-size: 1.3rem }
.goal-card p { margin: 0; font-size: .9rem; white-space: nowrap }
