@import "stet/look";

@palette { color: #a8482a; gray: warm }

:root {
  --font-heading: "Iowan Old Style", "Palatino Linotype", Palatino, Georgia, "Liberation Serif", serif;
  --font-size: 15px;
  --radius: 10px;
  --background: light-dark(#fdfaf5, #191614);
  --worn: light-dark(#2f7360, #62b89f);
  --passed-over: light-dark(#eab04e, #b9822a);
  --linen: light-dark(#f4eee4, #2b2623);
}

h1, h2, h3 { font-family: var(--font-heading); font-weight: 600; letter-spacing: -0.01em; }
h1 { font-size: clamp(1.6rem, 4vw, 2.2rem); }
h2 { font-size: 1.4rem; }
.stats dd { font-family: var(--font-heading); }

.brand { --sketch-size: 1.9rem; margin-inline: 0 auto; font-family: var(--font-heading); font-size: 1.2rem; white-space: nowrap; }

.brand:has(+ .unsaved) { margin-inline: 0; }

.unsaved {
  display: grid;
  margin: 0;
  margin-inline-end: auto;
  padding: 0.2rem 0.5rem;
  border-radius: 0.4rem;
  background: var(--destructive);
  color: var(--background);
  font-size: 0.85rem;
  line-height: 1.2;
  white-space: nowrap;
}

.unsaved a { color: inherit; text-decoration: underline; }

/* On a tablet the screens' names fit beside the title only without their icons. */
@media (48rem <= width < 60rem) { .shell > header nav svg { display: none; } }

.sample-notice {
  display: flex;
  align-items: center;
  justify-content: space-between;
  gap: 1rem;
  max-width: none;
  margin-bottom: 1.25rem;
  padding: 0.4rem 0.4rem 0.4rem 1rem;
  border: 1px dashed var(--input);
  border-radius: var(--radius);
  font-size: 0.9rem;
  color: var(--muted-foreground);
}

.sample-notice button { flex: none; }

.plain-list { display: grid; gap: 0.6rem 1.5rem; padding: 0; list-style: none; }
.plain-list li { margin: 0; }
.plain-list.in-columns { grid-template-columns: repeat(auto-fill, minmax(13rem, 1fr)); }
