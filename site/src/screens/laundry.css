.mild { max-width: none; margin: 0; padding: 0.75rem 1rem; border-radius: var(--radius); background: var(--linen); }
.mild.is-urgent { background: var(--destructive-soft); color: var(--destructive); }

.plan { display: grid; grid-template-columns: repeat(auto-fill, minmax(6.6rem, 1fr)); gap: 0.6rem; margin: 0; padding: 0; list-style: none; }
.plan li { display: grid; grid-template-rows: auto 1fr; gap: 0.4rem; margin: 0; padding: 0.6rem; border-radius: var(--radius); background: var(--linen); }
.when { font-size: 0.85rem; text-align: center; }
.plan .short { background: var(--destructive-soft); color: var(--destructive); }
.gap { display: grid; place-content: center; justify-items: center; gap: 0.3rem; min-height: 5.5rem; font-size: 0.85rem; text-align: center; }
.gap :global(svg) { width: 2.4rem; height: 2.4rem; stroke-width: 1.25; }

@media (min-width: 48rem) { .plan { grid-template-columns: repeat(auto-fill, minmax(9rem, 1fr)); } }
