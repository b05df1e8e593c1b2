.pair { display: grid; grid-template-columns: repeat(auto-fit, minmax(9.5rem, 1fr)); gap: 0.75rem }
.confirmation { --gap: 0.5rem; padding: 0.75rem; border-radius: var(--radius); background: var(--warning-soft) }
.unlogged ul { margin: 0 }
