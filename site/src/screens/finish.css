.finish { width: 100%; max-width: none; margin: 0; padding: 0.6rem; border-radius: var(--radius); background: var(--linen); text-align: start; }
.look { display: grid; grid-template-columns: 5.5rem minmax(0, 1fr); gap: 0.4rem 0.6rem; align-items: center; }
.look > :global(.flat-lay) { grid-row: span 2; }
.look button { justify-self: start; }
h3 { margin: 0; font-size: 1.1rem; }
p { margin: 0; font-size: 0.82rem; line-height: 1.3; overflow-wrap: anywhere; }
.look p { color: var(--muted-foreground); }
