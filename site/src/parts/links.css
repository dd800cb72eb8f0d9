.named { display: flex; align-items: center; gap: 0.6rem; min-width: 0; color: inherit; text-decoration: none; }
.named > :global(svg) { --sketch-size: var(--link-sketch-size, 2.5rem); }
.named:hover .name { text-decoration: underline; }
.words { display: grid; flex: 1; min-width: 0; line-height: 1.3; overflow-wrap: anywhere; }
.words :global(small) { color: var(--muted-foreground); }
.is-removed > :global(svg) { opacity: 0.45; }
