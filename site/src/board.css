.board { display: grid; grid-template-columns: repeat(auto-fit, minmax(min(18rem, 100%), 1fr)); align-items: start; gap: 1rem }

.placing-list { overflow: hidden; border: 1px solid var(--border); border-radius: 0.75rem; background: var(--card) }
h2 { display: flex; align-items: center; justify-content: space-between; margin: 0; padding: 0.75rem 1rem; font-size: 1.0625rem; color: var(--placing); background: var(--placing-soft) }
.count { font-size: 1.5rem }
.nobody { padding: 1rem }

ul { margin: 0; padding: 0; list-style: none }
li { display: flex; align-items: center; gap: 0.25rem; margin: 0; padding: 0.5rem 0.5rem 0.5rem 0 }
li + li { border-top: 1px solid var(--border) }
li a { justify-self: start; font-weight: 600; color: inherit; text-decoration: none }
li a:hover { text-decoration: underline }
.about { display: grid; flex: 1; min-width: 0; overflow-wrap: anywhere }
.flags .badge { margin: 0.25rem 0.25rem 0 0 }

@media print { button { display: none } }
