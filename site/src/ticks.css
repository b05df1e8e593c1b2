.tick { display: flex; align-items: center; gap: 0.875rem; min-width: 3rem; min-height: 3rem; margin: 0; padding: 0.5rem 0.875rem; font-weight: inherit; overflow-wrap: anywhere; cursor: pointer }
.tick input { flex: none; width: 1.5rem; height: 1.5rem; margin: 0 }
.tick:has(:disabled) { cursor: default }

/* This stays above the links at the foot of a phone, and above the status notices, whose height status_notices.css gives. But it can't rise above the top of its list, so on a phone the notices can cover it until the list is scrolled. */
.tick-bar { position: sticky; bottom: calc(var(--foot-links-height) + var(--notices-height, 0rem) + 0.75rem); z-index: 5; display: grid; grid-template-columns: 1fr auto; align-items: center; gap: 0.5rem 1rem; max-width: 36rem; margin: 0.75rem auto 0; padding: 0.75rem; border: 2px solid var(--ring); border-radius: 0.75rem; background: var(--card); box-shadow: 0 0.25rem 1rem #0003 }
.tick-bar p { max-height: 3lh; margin: 0; overflow-y: auto; overflow-wrap: anywhere }
.actions { display: flex; flex-wrap: wrap; grid-column: 1 / -1; gap: 0.5rem }
.actions > :global(button) { flex: 1; min-height: 3rem }

@media print { .tick input, .tick-bar { display: none } }
