.pair { display: grid; grid-template-columns: repeat(auto-fit, minmax(9.5rem, 1fr)); gap: 0.75rem }
.choice { padding: 0.75rem; border: 1px solid var(--border); border-radius: var(--radius) }
.choice:has(:checked) { border-color: var(--ring); background: var(--selected) }
.already-logged { --gap: 0.5rem; padding: 0.75rem; border-radius: var(--radius); background: var(--warning-soft) }
