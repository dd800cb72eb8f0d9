/* Today keeps room for "Finish the look". If the page got shorter when that went, and she had
   scrolled to its end, the tiles would move. */
.stand { position: sticky; top: 5rem; }
:global(.is-today) .stand { height: 39rem; contain: layout; }

.mirror { text-align: center; }
.foot { display: grid; gap: 0.75rem; justify-items: center; padding-block: 0.75rem 0.5rem; }

/* In a window that's too short for it all, Clear and "Finish the look" slide up over the glass. */
:global(.is-today) .mirror:not(.is-bare) .foot { position: sticky; bottom: 0; background: var(--background); }

.caption { display: grid; gap: 0.25rem; }
.caption strong { font-weight: 500; overflow-wrap: anywhere; }
.caption small:not(.success, .danger) { color: var(--muted-foreground); }

.glass {
  display: grid;
  place-items: center;
  width: 100%;
  aspect-ratio: 4 / 5;
  padding: 2.5rem 0.75rem 0.5rem;
  border: 6px double #b98b57;
  border-radius: 10rem 10rem 1rem 1rem;
  background: linear-gradient(150deg, var(--card), var(--linen) 70%);
}

.is-bare .glass :global(svg) { width: 30%; height: auto; stroke-width: 0.6; color: var(--input); }

/* On a small screen it's a bar, whose height today.css sets. */
@media (max-width: 56rem) {
  .stand { inset: auto 0 0.5rem; display: flex; flex-direction: column; justify-content: flex-end; pointer-events: none; }
  .stand:has(.is-bare:not(.can-undo)) { position: static; justify-content: flex-start; }
  :global(.is-today) .stand { height: var(--bar-height); }

  .mirror {
    display: flex;
    flex: none;
    flex-wrap: wrap;
    align-items: center;
    gap: 0.4rem 0.75rem;
    padding: 0.4rem 0.6rem;
    border: 1px solid var(--border);
    border-radius: var(--radius);
    background: var(--card);
    box-shadow: 0 4px 20px #00000026;
    font-size: 0.85rem;
    text-align: start;
    pointer-events: auto;
  }

  .mirror.is-bare:not(.can-undo) { box-shadow: none; }
  .foot { display: contents; }
  .can-undo .glass { display: none; }
  .caption { flex: 1; min-width: 0; gap: 0; }
  .caption strong { overflow: hidden; text-overflow: ellipsis; white-space: nowrap; }
  .glass { flex: none; width: 3.5rem; aspect-ratio: 1; padding: 0; border: 0; border-radius: 0.5rem; }
}

@media (max-width: 48rem) { .stand { bottom: 4.5rem; } }
