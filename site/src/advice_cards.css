section { scroll-margin-top: 5rem }
.best { border-color: var(--primary); background: color-mix(in oklab, var(--primary) 6%, var(--card)) }
.quiet { background: none; box-shadow: none }

.route ol { display: grid; gap: 0.125rem; padding-inline-start: 1.25rem; font-size: 0.875rem; list-style: decimal }
