ol { --link-sketch-size: 3.25rem; gap: 0.9rem; }
.track { margin-top: 0.3rem; border-radius: 3px; background: var(--linen); }
.bar { display: block; height: 6px; border-radius: 3px; background: var(--worn); }
.is-warning .bar { background: var(--passed-over); }
button { justify-self: start; align-self: start; margin-top: 0.4rem; font-size: 0.9rem; }
