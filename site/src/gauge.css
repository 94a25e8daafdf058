.gauge {
  position: absolute;
  top: .75rem;
  left: .75rem;
  padding: .5rem .7rem .6rem;
  border-radius: 10px;
  background: rgb(19 28 46 / .8);
  pointer-events: none;
  display: flex;
  flex-direction: column-reverse;
  gap: .9rem;
}

.gauge p { margin: 0; color: var(--mist); font-size: .82rem }
.strips { display: grid; gap: 3px }

/* Each strip has its upward color on top, and the other one beneath. */
.strip { height: 5px; transform-origin: left; transition: rotate .15s }
.strip.red { background: linear-gradient(var(--paper-red) 70%, var(--paper-white) 0) }
.strip.white { background: linear-gradient(var(--paper-white) 70%, var(--paper-red) 0) }
.strip.lifted { rotate: -7deg }
