.portrait { display: grid; grid-template-columns: 15rem minmax(0, 1fr); gap: 1rem 2.5rem; align-items: center; }
.picture { padding: 1.5rem; border-radius: 1.25rem; background: var(--linen); }
h1 { overflow-wrap: anywhere; }

@media (max-width: 48rem) {
  .portrait { grid-template-columns: minmax(0, 1fr); }
  .picture { width: 9rem; padding: 0.75rem; }
}
