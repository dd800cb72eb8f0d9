h2 + p { margin-top: 0.15rem; font-size: 0.9rem; }

.loom {
  display: grid;
  grid-template-columns: minmax(0, 12rem) minmax(28%, 1fr) minmax(0, 12rem);
  padding: 1rem 0.5rem;
  border-radius: 1rem;
  background: light-dark(#ece3d4, #3a332e);
}

/* The columns set the height, and the threads stretch to it. */
.loom > svg { width: 100%; height: 100%; overflow: visible; contain: size; filter: drop-shadow(0 0 0.6px light-dark(#000000a0, #ffffffa0)); }
path { fill: none; stroke-linecap: round; vector-effect: non-scaling-stroke; transition: opacity 150ms; }
path.is-cut { stroke: var(--destructive); stroke-width: 2; stroke-dasharray: 4 8; }
path.is-faint { opacity: 0.12; }

.column { display: grid; grid-auto-rows: 1fr; align-items: center; }

.column button {
  --sketch-size: 2.9rem;
  display: flex;
  align-items: center;
  justify-content: start;
  gap: 0.5rem;
  min-width: 0;
  padding: 0.15rem 0.6rem;
  border-radius: var(--radius);
  background: none;
  line-height: 1.15;
  text-align: start;
  white-space: normal;
  overflow-wrap: anywhere;
}

.left button { flex-direction: row-reverse; justify-content: flex-start; text-align: end; }
.column button:hover { background: #80808020; }
.column button[aria-pressed="true"] { background: var(--card); box-shadow: 0 0 0 2px var(--primary); }
.column button.is-at-risk { background: var(--destructive-soft); color: var(--destructive); }
.is-removed span { text-decoration: line-through; }
.is-removed :global(svg) { opacity: 0.5; }

/* It stays in view above a tall picture, and keeps its height so that nothing moves at a tap. */
.verdict {
  position: sticky;
  top: 3.75rem;
  z-index: 1;
  align-content: center;
  max-width: none;
  padding: 0.6rem 1rem;
  border: 1px solid var(--border);
  border-radius: var(--radius);
  background: var(--card);
  text-align: center;
}

@media (max-width: 48rem) {
  .column button { --sketch-size: 2.3rem; gap: 0.2rem; padding-inline: 0.2rem; font-size: 0.78rem; }
  .verdict { min-height: 5.4rem; font-size: 0.9rem; }
}
