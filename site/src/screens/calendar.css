.month { display: grid; grid-template-columns: repeat(7, minmax(0, 1fr)); gap: clamp(2px, 0.6vw, 8px); }
.weekday { font-size: 0.85rem; color: var(--muted-foreground); text-align: center; }

.day {
  display: flex;
  flex-direction: column;
  align-items: center;
  min-height: clamp(4.6rem, 12vw, 9.6rem);
  padding: clamp(2px, 0.6vw, 8px);
  border: 1px solid var(--border);
  border-radius: var(--radius);
  font-size: 0.85rem;
  color: var(--muted-foreground);
  text-decoration: none;
}

.day > :global(.flat-lay) { max-width: 7rem; }
.day.is-logged { border-color: transparent; background: var(--linen); }
.day.is-to-come { align-items: start; border-style: dashed; }
a.day:hover { border-color: var(--input); }
.day[aria-current] { border-color: var(--primary); box-shadow: 0 0 0 1px var(--primary); }
.heading { display: flex; flex-wrap: wrap; align-items: center; gap: 0 0.3rem; width: 100%; }
.heading time { flex: 1; }
.heading :global(svg) { display: block; }
.wash { color: light-dark(#2f6aa8, #8fbbea); }
