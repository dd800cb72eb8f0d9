.shelves { --tile: 5.15rem; display: flex; flex-wrap: wrap; gap: 1.25rem 1.6rem; }
section { margin: 0; padding: 0; border: 0; }
h3 { margin: 0 0 0.4rem; font-size: 1.1rem; }
.tiles { display: flex; flex-wrap: wrap; gap: 0.6rem 0.45rem; }

.tile {
  position: relative;
  display: flex;
  flex-direction: column;
  align-items: stretch;
  justify-content: start;
  gap: 0.1rem;
  width: var(--tile);
  padding: 0;
  background: none;
  font-size: 0.8rem;
  line-height: 1.2;
  text-align: center;
  white-space: normal;
  overflow-wrap: anywhere;
}

.tile small { font-size: 0.7rem; color: var(--muted-foreground); }

.cloth {
  margin-bottom: 0.2rem;
  padding: 10%;
  border-radius: var(--radius);
  background: var(--linen);
  transition: box-shadow 120ms, background 120ms;
}

.tile:hover .cloth { box-shadow: inset 0 0 0 1px var(--input); }
.tile[aria-pressed="true"] .cloth { background: var(--selected); box-shadow: inset 0 0 0 2px var(--primary); }
.is-unready[aria-pressed="false"] .cloth { background: none; outline: 1px dashed var(--border); outline-offset: -1px; }
.is-unready[aria-pressed="false"] .cloth :global(svg) { opacity: 0.4; }

.tick {
  position: absolute;
  top: -0.3rem;
  right: -0.3rem;
  display: grid;
  place-items: center;
  width: 1.4rem;
  height: 1.4rem;
  border-radius: 50%;
  background: var(--primary);
  color: var(--primary-foreground);
}

@media (max-width: 30rem) {
  .shelves { --tile: calc((100vw - 3.6rem) / 4); }
}
