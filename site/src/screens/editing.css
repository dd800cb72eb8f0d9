.reach { display: grid; gap: 0.25rem; }
