.morning { display: grid; grid-template-columns: minmax(0, 1fr) 18rem; gap: 2.5rem; align-items: start; }
.choosing { display: grid; grid-template-columns: minmax(0, 1fr); gap: 1.75rem; }
.choosing > .row { --gap: 0.75rem 2rem; }
.laundry-switch { margin: 0 0.75rem 0 0; }

/* A tap can change the forecast's words, or bring mild weather's. They always get the same room,
   so that no tile moves. They borrow some of it from the gaps around them. */
.news { display: grid; flex: 1 1 17rem; gap: 0.2rem; align-content: center; justify-items: end; height: 4.4rem; margin-block: -0.5rem; }

.forecast {
  display: flex;
  align-items: center;
  gap: 0.5rem;
  margin-inline-end: 0.75rem;
  min-height: 2.4rem;
  padding: 0 0.9rem;
  border-radius: 2rem;
  background: var(--linen);
  color: inherit;
  line-height: 1.1;
  text-decoration: none;
}

.forecast:hover { text-decoration: underline; }
.forecast.is-urgent { background: var(--destructive-soft); color: var(--destructive); }
.news:has(.mild) .forecast { min-height: 1.7rem; padding-block: 0.15rem; border-radius: 0.85rem; font-size: 0.85rem; }
.mild span { display: -webkit-box; -webkit-box-orient: vertical; -webkit-line-clamp: 2; overflow: hidden; }

/* Today keeps room for "Finish the look". If the page got shorter when that went, and she had
   scrolled to its end, the tiles would move. */
.stand { position: sticky; top: 5rem; }
.is-today .stand { height: 39rem; contain: layout; }

.mirror { text-align: center; }
.foot { display: grid; gap: 0.75rem; justify-items: center; padding-block: 0.75rem 0.5rem; }

/* In a window that's too short for it all, Clear and "Finish the look" slide up over the glass. */
.is-today .mirror:not(.is-bare) .foot { position: sticky; bottom: 0; background: var(--background); }

.undo { display: flex; align-items: center; gap: 0.5rem; }
.caption { display: grid; gap: 0.25rem; }
.caption strong { font-weight: 500; overflow-wrap: anywhere; }
.caption small:not(.success, .danger) { color: var(--muted-foreground); }

.glass {
  display: grid;
  place-items: center;
  width: 100%;
  aspect-ratio: 4 / 5;
  padding: 2.5rem 0.75rem 0.5rem;
  border: 6px double #b98b57;
  border-radius: 10rem 10rem 1rem 1rem;
  background: linear-gradient(150deg, var(--card), var(--linen) 70%);
}

.is-bare .glass :global(svg) { width: 30%; height: auto; stroke-width: 0.6; color: var(--input); }

/* On a small screen the mirror is a bar that stays in view while she scrolls through her clothes. */
@media (max-width: 56rem) {
  .morning { --bar-height: 5.5rem; display: flex; flex-direction: column; align-items: stretch; gap: 1rem; }

  .stand { inset: auto 0 0.5rem; display: flex; flex-direction: column; justify-content: flex-end; pointer-events: none; }
  .stand:has(.is-bare:not(.can-undo)) { position: static; justify-content: flex-start; }
  .is-today .stand { height: var(--bar-height); }

  /* A control that the keyboard reaches is scrolled clear of the bar. */
  .is-today .choosing :global(:is(button, input)) { scroll-margin-bottom: calc(var(--bar-height) + 4.5rem); }

  .mirror {
    display: flex;
    flex: none;
    flex-wrap: wrap;
    align-items: center;
    gap: 0.4rem 0.75rem;
    padding: 0.4rem 0.6rem;
    border: 1px solid var(--border);
    border-radius: var(--radius);
    background: var(--card);
    box-shadow: 0 4px 20px #00000026;
    font-size: 0.85rem;
    text-align: start;
    pointer-events: auto;
  }

  .mirror.is-bare:not(.can-undo) { box-shadow: none; }
  .foot { display: contents; }
  .can-undo .glass { display: none; }
  .undo button { min-height: 44px; }
  .caption { flex: 1; min-width: 0; gap: 0; }
  .caption strong { overflow: hidden; text-overflow: ellipsis; white-space: nowrap; }
  .glass { flex: none; width: 3.5rem; aspect-ratio: 1; padding: 0; border: 0; border-radius: 0.5rem; }
}

@media (max-width: 48rem) { .stand { bottom: 4.5rem; } }

@media (max-width: 40rem) {
  .morning { --bar-height: 13rem; }
  .news { justify-items: start; }
}
