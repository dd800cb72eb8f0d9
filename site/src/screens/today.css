.morning { display: grid; grid-template-columns: minmax(0, 1fr) 18rem; gap: 2.5rem; align-items: start; }
.choosing { display: grid; grid-template-columns: minmax(0, 1fr); gap: 1.75rem; }
.choosing > .row { --gap: 0.75rem 2rem; }

/* On a small screen the mirror is a bar that stays in view while she scrolls through her clothes. */
@media (max-width: 56rem) {
  .morning { --bar-height: 5.5rem; display: flex; flex-direction: column; align-items: stretch; gap: 1rem; }

  /* A control that the keyboard reaches is scrolled clear of the bar. */
  .is-today .choosing :global(:is(button, input)) { scroll-margin-bottom: calc(var(--bar-height) + 4.5rem); }
}

@media (max-width: 40rem) { .morning { --bar-height: 13rem; } }
