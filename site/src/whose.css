.other { display: flex; gap: 0.375rem; font-weight: 600; color: var(--warning); overflow-wrap: anywhere }
.other svg { flex: none; margin-top: 0.2em }
.link { justify-self: start; font-size: 0.875rem }
