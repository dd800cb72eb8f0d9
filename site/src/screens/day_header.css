.laundry-switch { margin: 0 0.75rem 0 0; }

/* A tap can change the forecast's words, or bring mild weather's. They always get the same room,
   so that no tile moves. They borrow some of it from the gaps around them. */
.news { display: grid; flex: 1 1 17rem; gap: 0.2rem; align-content: center; justify-items: end; height: 4.4rem; margin-block: -0.5rem; }

.forecast {
  display: flex;
  align-items: center;
  gap: 0.5rem;
  margin-inline-end: 0.75rem;
  min-height: 2.4rem;
  padding: 0 0.9rem;
  border-radius: 2rem;
  background: var(--linen);
  color: inherit;
  line-height: 1.1;
  text-decoration: none;
}

.forecast:hover { text-decoration: underline; }
.forecast.is-urgent { background: var(--destructive-soft); color: var(--destructive); }
.news:has(.mild) .forecast { min-height: 1.7rem; padding-block: 0.15rem; border-radius: 0.85rem; font-size: 0.85rem; }
.mild span { display: -webkit-box; -webkit-box-orient: vertical; -webkit-line-clamp: 2; overflow: hidden; }

@media (max-width: 40rem) { .news { justify-items: start; } }
