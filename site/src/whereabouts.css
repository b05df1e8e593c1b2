.whereabouts { display: flex; align-items: center; gap: 0.5rem; max-width: none; margin: 0; padding: 0.75rem 1rem; border-radius: var(--radius); font-weight: 600; background: var(--secondary); overflow-wrap: anywhere }
.whereabouts svg { flex: none }
.is-afloat { font-size: 1.0625rem; background: var(--selected) }
