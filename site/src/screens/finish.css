.finish {
  width: 100%;
  max-width: none;
  margin: 0;
  padding: 0.6rem;
  border: 1px solid var(--border);
  border-radius: var(--radius);
  background: var(--card);
  text-align: start;
}

.look { display: grid; grid-template-columns: 5.5rem minmax(0, 1fr); gap: 0.4rem 0.6rem; align-items: center; }
.look > :global(*) { margin: 0; }
.look > :global(.flat-lay) { grid-row: span 2; }
.look button { justify-self: start; }
h3 { margin: 0; font-size: 1.1rem; }
p { max-height: 7.8em; margin: 0; font-size: 0.82rem; line-height: 1.3; overflow-wrap: anywhere; overflow-y: auto; }
.look p { color: var(--muted-foreground); }

/* It comes first in the mirror's bar, so that Clear stays put when it comes or goes. */
@media (max-width: 56rem) {
  .finish { order: -1; width: 50%; padding: 0; padding-inline-end: 0.75rem; border-width: 0; border-inline-end-width: 1px; border-radius: 0; }
  .look { grid-template-columns: 3.5rem minmax(0, 1fr) auto; column-gap: 0.75rem; }
  .look > :global(.flat-lay) { grid-row: auto; }
  .look button { min-height: 44px; }
  h3 { font-size: 1rem; }
}

@media (max-width: 40rem) {
  .finish { width: 100%; padding: 0 0 0.4rem; border-width: 0 0 1px; }
}
