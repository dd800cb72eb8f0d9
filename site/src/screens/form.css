.editor { width: min(58rem, 100vw - 1rem); max-width: none; }
form { max-width: none; }
.columns { --column-width: 19rem; --gap: 1.25rem 2rem; }
.pair { display: grid; grid-template-columns: minmax(0, 3fr) minmax(0, 2fr); gap: 0.75rem; align-items: start; }

.kinds :global(.chips) { display: grid; grid-template-columns: repeat(5, minmax(0, 1fr)); }

.kinds :global(.choice) {
  --sketch-size: 2.75rem;
  flex-direction: column;
  gap: 0;
  padding: 0.3rem 0;
  border-radius: var(--radius);
  font-size: 0.75rem;
}

.colors :global(.choice) { min-height: 0; padding: 3px; }
.swatch { width: 1.7rem; height: 1.7rem; border-radius: 50%; box-shadow: inset 0 0 0 1px #80808060; }

footer {
  position: sticky;
  bottom: -1.5rem;
  align-items: center;
  justify-content: flex-end;
  margin-bottom: -0.75rem;
  padding-block: 0.75rem;
  background: var(--popover);
}

footer p { flex: 1 1 14rem; margin: 0; }
footer p:empty { position: absolute; }
