.columns { --column-width: 18rem; --gap: 1.5rem 2.5rem; }
h2 + p { margin-top: 0.15rem; font-size: 0.9rem; }
h3 { margin-top: 1.25rem; font-size: 1.1rem; }
