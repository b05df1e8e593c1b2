.children { display: grid; grid-template-columns: repeat(auto-fit, minmax(min(24rem, 100%), 1fr)); gap: 1rem }
.child-card header { flex-wrap: nowrap; margin: 0 }
.child-card h2 { margin: 0; font-size: 1.25rem; overflow-wrap: anywhere }
.child-card > .button { align-self: start; margin-top: auto }
.child-card > :global(.verdict) { margin: 0 }
.latest { display: grid; gap: 0.125rem; padding-top: 0.75rem; border-top: 1px solid var(--border) }
