.undo { display: flex; align-items: center; gap: 0.5rem; }

@media (max-width: 56rem) { .undo button { min-height: 44px; } }
