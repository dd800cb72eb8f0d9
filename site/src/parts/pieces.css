.offer { --sketch-size: 2rem; display: flex; flex: 1; align-items: center; gap: 0.6rem; min-width: 0; overflow-wrap: anywhere; }
.offer small { flex: none; margin-inline-start: auto; }
