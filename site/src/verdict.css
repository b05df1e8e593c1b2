.verdict { display: grid; gap: 0.75rem }
.unplaced { --placing-soft: var(--secondary) }
.headline { max-width: none; padding: 0.75rem 1rem; border-radius: var(--radius); font-size: 1.25rem; font-weight: 700; background: var(--placing-soft) }

/* Where a child is matters more than what they're cleared for. */
:global(.is-afloat) ~ .verdict .headline { font-size: 1rem }

dl { display: block; margin: 0 }
dt { font-size: 0.8125rem; font-weight: 600; color: var(--muted-foreground) }
dd { margin: 0.125rem 0 0; overflow-wrap: anywhere }
dd + dt { margin-top: 0.75rem }
