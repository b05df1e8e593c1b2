/* The room that's kept for one notice, whose text may wrap on a phone. */
:global(:root) { --notice-room: 7rem }

/* How much of that the notices take now. ticks.css keeps its bar above them by this. */
:global(:root:has(.status-notices .alert)) { --notices-height: var(--notice-room) }
:global(:root:has(.status-notices .alert + *)) { --notices-height: calc(2 * var(--notice-room)) }

/* They stay in view wherever a long board is scrolled to, and clear of the links at the foot of a phone. */
.status-notices:has(.alert) { --gap: 0.5rem; position: sticky; bottom: var(--foot-links-height); z-index: 10; display: grid; gap: var(--gap); max-width: 44rem; max-height: 50vh; margin: 0 auto var(--foot-links-height); padding: 1rem; overflow-y: auto }
.alert { flex-wrap: wrap; align-items: center; max-width: none; margin: 0; border: 2px solid; font-weight: 600 }

/* In a dialog they stay at the top, and a long form's buttons then stay at the foot. Each moves half way into the dialog's padding, to leave the form more room. A field that gets the focus is scrolled clear of both. */
:global(dialog:has(.status-notices .alert)) { --half-padding: 0.75rem; display: flex; flex-direction: column; scroll-padding-block: var(--notice-room) }
:global(dialog:has(.status-notices .alert) form) { background: inherit }
:global(dialog:has(.status-notices .alert) footer) { position: sticky; bottom: calc(-2 * var(--half-padding)); margin-bottom: calc(-1 * var(--half-padding)); padding-bottom: var(--half-padding); background: inherit }
:global(dialog) .status-notices:has(.alert) { inset-block: calc(-1 * var(--half-padding)) auto; order: -1; flex: none; max-height: 30vh; margin: calc(-1 * var(--half-padding)) 0 0.5rem; padding: 0 }
:global(dialog) .alert { padding-block: 0.375rem }

/* Stet draws a refusal at the foot of the screen. While the notices or the tick bar are there, it goes under the header instead. */
:global(:root:has(.tick-bar, .shell ~ .status-notices .alert)) { --refusal-inset: 4rem auto }
:global(#notices) { inset-block: var(--refusal-inset, revert-layer) }
