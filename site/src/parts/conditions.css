@media (max-width: 40rem) {
  .conditions { flex: 1 1 100%; }
  .conditions :global(.choice) { flex: 1; justify-content: center; gap: 0.2rem; padding: 0; font-size: 0.85rem; }
}
