.welcome { display: grid; justify-items: center; gap: 1.25rem; padding-top: 1.5rem; text-align: center; }
.welcome > * { margin: 0; }
h1 { font-size: clamp(2.1rem, 6vw, 3.6rem); line-height: 1.1; }
h1 em { color: var(--primary-text); }
.lead { max-width: 36rem; font-size: 1.15rem; color: var(--muted-foreground); }
.row { justify-content: center; }

.clothesline { display: flex; width: min(100%, 58rem); border-top: 2px solid var(--input); }

.pegged {
  position: relative;
  flex: 1;
  margin-top: -0.9%;
  transform-origin: top;
  animation: sway 5s ease-in-out infinite alternate;
}

.pegged:nth-child(2n) { margin-top: -2%; animation-delay: -2.5s; animation-duration: 6s; }
.pegged:first-child { margin-top: -1.8%; }

/* Two clothes pegs. */
.pegged::before {
  content: "";
  position: absolute;
  inset: 2% 33% auto;
  height: 15%;
  border-inline: 4px solid #b98b57;
}

.pegged:nth-child(2n)::before, .pegged:first-child::before { top: 8%; }

@keyframes sway { from { rotate: -1.5deg; } to { rotate: 1.5deg; } }
@media (prefers-reduced-motion: reduce) { .pegged { animation: none; } }

.promises {
  display: grid;
  grid-template-columns: repeat(auto-fit, minmax(14rem, 1fr));
  gap: 1.5rem 2.5rem;
  width: min(100%, 58rem);
  margin: 1.5rem 0 0;
  padding: 2rem 0 0;
  border-top: 1px dashed var(--input);
  list-style: none;
  text-align: start;
  color: var(--muted-foreground);
}

.promises li { margin: 0; }
.promises h2 { margin-bottom: 0.35rem; font-size: 1.15rem; color: var(--foreground); }
