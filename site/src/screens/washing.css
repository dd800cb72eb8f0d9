section { display: grid; grid-template-columns: minmax(0, 1fr); gap: 0.5rem; align-content: start; }
section > :global(*) { margin-block: 0; }
section :global(.chip-remove) { display: grid; place-items: center; min-width: 2rem; min-height: 2rem; }
.row { min-height: 2.5rem; }
h2 { margin: 0; margin-inline-end: 0.5rem; }
