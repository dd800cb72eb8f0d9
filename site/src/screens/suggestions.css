.ideas { display: grid; grid-auto-flow: column; grid-auto-columns: minmax(16rem, 24rem); gap: 0.6rem; overflow-x: auto; }

.idea {
  display: grid;
  grid-template-columns: 6.75rem minmax(0, 1fr);
  gap: 0.4rem;
  align-items: center;
  padding: 0.7rem 0.6rem 0.7rem 0.4rem;
  border: 1px solid var(--border);
  border-radius: var(--radius);
  background: var(--card);
}

.idea.is-worn { border-color: var(--primary); }
.idea > div { display: flex; flex-direction: column; align-items: start; height: 100%; }
h3 { margin: 0; font-size: 1.1rem; }
.idea p { flex: 1; margin: 0.15rem 0 0.5rem; font-size: 0.82rem; line-height: 1.3; color: var(--muted-foreground); overflow-wrap: anywhere; }
.no-ideas { max-width: none; margin: 0; padding: 1rem; border-radius: var(--radius); background: var(--linen); }
