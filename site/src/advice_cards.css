.best-move { display: flex; gap: 0.5rem; max-width: none; padding: 0.75rem 1rem; border-radius: var(--radius); background: var(--muted); overflow-wrap: anywhere }
.best-move > :global(svg) { flex: none; margin-top: 0.125rem; color: var(--primary-text) }

section { scroll-margin-top: 5rem }
.cards { display: grid; grid-template-columns: repeat(auto-fit, minmax(min(17rem, 100%), 1fr)); gap: 0.75rem }
.card { display: flex; flex-direction: column; gap: 0.5rem; align-items: start; padding: 1rem; border-radius: var(--radius); overflow-wrap: anywhere }
.best { border-color: var(--primary); background: color-mix(in oklab, var(--primary) 6%, var(--card)) }
.quiet { background: none; box-shadow: none }

.kind { display: flex; gap: 0.375rem; align-items: center; width: 100%; min-height: 1.5rem; color: var(--muted-foreground); font-size: 0.8125rem }
.kind .badge { margin-inline-start: auto }
.card > p:not(.kind) { font-size: 0.875rem }

.route ol { display: grid; gap: 0.125rem; padding-inline-start: 1.25rem; font-size: 0.875rem; list-style: decimal }
