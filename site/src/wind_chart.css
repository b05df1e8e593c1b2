.wind-chart { display: grid; gap: 0.5rem; margin: 0 }
.scale { display: flex; padding-bottom: 1.5rem }
.knot { position: relative; display: flex; flex: 1; flex-direction: column; align-items: center; justify-content: end; gap: 0.25rem; min-width: 0 }

.bar { align-self: stretch; height: 1.75rem; margin-inline: 0.5px; border-radius: 2px }
.bar, .swatch { background: var(--placing-fill); print-color-adjust: exact }
.knot:first-child .bar { border-radius: 0.5rem 2px 2px 0.5rem }
.knot:last-child .bar { border-radius: 2px 0.5rem 0.5rem 2px }
.tick { height: 1rem; font-size: 0.75rem; line-height: 1rem; white-space: nowrap; color: var(--muted-foreground) }

.today { z-index: 1 }
.today .bar { outline: 2px solid var(--foreground) }
.today .tick:empty { border-left: 2px solid var(--foreground) }
.marker { position: absolute; top: 100%; padding: 0 0.375rem; border-radius: 0.25rem; font-size: 0.75rem; font-weight: 600; white-space: nowrap; color: var(--background); background: var(--foreground) }

.dot { display: grid; flex: none; place-content: center; width: 1.125rem; height: 1.125rem; border: 2px solid var(--primary); border-radius: 50%; font-size: 0.6875rem; font-weight: 700; white-space: nowrap; background: var(--background) }
.dot.unaided { color: var(--primary-foreground); background: var(--primary); print-color-adjust: exact }

figcaption { display: flex; flex-wrap: wrap; gap: 0.25rem 1.5rem; color: var(--foreground) }
.key { display: inline-flex; align-items: center; gap: 0.375rem }
.swatch { flex: none; width: 0.75rem; height: 0.75rem; border-radius: 3px }
