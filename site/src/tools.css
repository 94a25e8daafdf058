.tools { display: flex; flex-wrap: wrap; align-items: center; gap: .5rem .75rem }
.history { display: flex; margin-inline-start: auto }
