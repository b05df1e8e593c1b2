.groups { display: grid; grid-template-columns: repeat(auto-fit, minmax(min(18rem, 100%), 1fr)) }
.group { border-top: 1px solid var(--border) }
.group > :global(.tick) { background: var(--secondary) }
h3 { margin: 0; font-size: 0.9375rem }
