.back { display: inline-flex; align-items: center; gap: 0.375rem; text-decoration: none }
