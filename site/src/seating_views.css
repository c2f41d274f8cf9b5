.leads { border-color: var(--primary); background: color-mix(in oklab, var(--primary) 6%, var(--card)) }

ul { display: grid; gap: 0.375rem; width: 100%; padding: 0; font-size: 0.875rem; list-style: none }
li { display: flex; flex-wrap: wrap; gap: 0.25rem 0.75rem; align-items: center; justify-content: space-between }
