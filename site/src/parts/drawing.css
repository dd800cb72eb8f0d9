.sketch {
  display: block;
  flex: none;
  width: var(--sketch-size, 100%);
  height: var(--sketch-size, auto);
  stroke-linecap: round;
  stroke-linejoin: round;
}

.cloth { stroke: #0000004d; stroke-width: 1.2; }
.on-dark .cloth { stroke: light-dark(#0000004d, #ffffff73); }
.seams { fill: none; stroke: #00000047; stroke-width: 1.3; }
.on-dark .seams { stroke: #ffffff59; }
.weaves { position: absolute; width: 0; height: 0; }

/* It's always a square, however many pieces there are. */
.flat-lay { display: flex; justify-content: center; width: 100%; aspect-ratio: 1; contain: size; }
.flat-lay > span { display: flex; flex-direction: column; justify-content: center; }
.flat-lay .sketch { flex: 0 1 auto; width: 100%; height: auto; min-height: 0; }
.flat-lay .clothes { width: 56%; }
.flat-lay .clothes .sketch + .sketch { margin-top: -10%; }
.flat-lay .clothes .sketch:only-child { scale: 1.45; }
.flat-lay .extras { width: 40%; }
