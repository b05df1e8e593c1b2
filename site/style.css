@import "stet/look";

/* The build works out the page's colors from this one. `stet doc PAGE-PARTS.look` has the other settings, and the classes. */
@palette { color: #0b5394 }

:root {
  --font-size: 0.9375rem;
  --foot-links-height: 3.5rem; /* On a phone, the shell's links are at the foot of the screen. */
  --sea: url(/waves.svg) repeat-x bottom, linear-gradient(115deg, #0a2a4d, #0d5c9e);
}

/* Each placing has one color, wherever it's shown. */
.placed-alone { --placing: var(--success); --placing-soft: var(--success-soft); --placing-fill: #2f9e63 }
.placed-with_instructor { --placing: var(--warning); --placing-soft: var(--warning-soft); --placing-fill: #f5c451 }
.placed-ashore { --placing: var(--destructive); --placing-soft: var(--destructive-soft); --placing-fill: #e98a86 }
.placing-label { display: flex; align-items: center; gap: 0.5rem; font-weight: 700; color: var(--placing) }
.placing-label svg { flex: none; width: 1.2em; height: 1.2em }

/* Grids and stacks do all of the spacing. */
main div > p { margin-block: 0 }
main > :is(.alert, .empty, .card) { max-width: none }
main.flow > section { border-top: 1px solid var(--border) }

/* A card's small heading, and the large number under it. */
.eyebrow { display: flex; align-items: center; gap: 0.5rem; font-size: 0.8125rem; font-weight: 600; letter-spacing: 0.04em; text-transform: uppercase; color: var(--muted-foreground) }
.figure { font-size: 2.25rem; font-weight: 700; line-height: 1.1; letter-spacing: -0.02em }
.note { margin: 0; white-space: pre-line; overflow-wrap: anywhere }
.list small { white-space: normal }

/* A radio button that's drawn as a box. */
.choice { padding: 0.75rem; border: 1px solid var(--border); border-radius: var(--radius) }
.choice:has(:checked) { border-color: var(--ring); background: var(--selected) }

/* The board's lists of trips. */
.trip-list { overflow: hidden; border: 1px solid var(--border); border-radius: 0.75rem; background: var(--card) }
.trip-list h2 { display: flex; align-items: center; gap: 0.5rem; margin: 0; padding: 0.75rem 1rem; font-size: 1.25rem; background: var(--selected) }
.trip-list ul { margin: 0; padding: 0; list-style: none }
.trip-list li { margin: 0; border-top: 1px solid var(--border) }
.trip-list .about { display: grid; justify-items: start; min-width: 0 }
.escorts [role=menuitem] { min-height: 3rem }

/* The status notices may follow these, and shouldn't add a gap. */
dialog > :is(form, .confirm-buttons) { margin-bottom: 0 }

/* On a phone, this cell gets the whole width of its card. */
td.whole-line { grid-column: 1 / -1; flex-basis: 100% }

.sign-in { width: 100%; max-width: 24rem; margin-inline: auto }
.sign-in button { width: 100% }
.signed-out { visibility: hidden }
.sign-in-again { width: 26rem; border: 0; background: none; box-shadow: none }
.sign-in-again[open] { display: grid; gap: 1rem }
.sign-in-again > .row { order: -1 }
.sign-in-again::backdrop { background: var(--background) }
fieldset[name=code] { display: contents }
