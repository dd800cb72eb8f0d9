fieldset { min-width: 0; margin: 0; padding: 0; border: 0; }
legend { margin-bottom: 0.4rem; padding: 0; font-size: 0.9rem; font-weight: 500; }
.chips { display: flex; flex-wrap: wrap; gap: 0.35rem; }

.choice {
  position: relative;
  display: flex;
  align-items: center;
  gap: 0.35rem;
  min-height: 2.4rem;
  margin: 0;
  padding: 0 0.8rem;
  border: 1px solid var(--border);
  border-radius: 2rem;
  background: var(--card);
  font-weight: 400;
}

.choice:hover { border-color: var(--input); }

.choice:has(:checked) {
  border-color: var(--primary);
  background: var(--selected);
  box-shadow: 0 0 0 1px var(--primary);
  color: var(--primary-text);
}

.choice:has(:focus-visible) { outline: 2px solid var(--ring); outline-offset: 2px; }
input { position: absolute; inset: 0; width: 100%; height: 100%; margin: 0; opacity: 0; cursor: pointer; }
