/* The tables share their rows, so that their bars, headcounts and steps line up. */
.table {
  display: grid;
  grid-row: span 4;
  grid-template-rows: subgrid;
  grid-template-columns: minmax(0, 1fr);
  gap: 0.75rem;
  padding: 0.875rem;
  border: 1px solid var(--border);
  border-radius: var(--radius);
  background: var(--card);
  overflow-wrap: anywhere;
  scroll-margin-top: 5rem;
}
.mine { border-color: var(--primary); box-shadow: 0 0 0 1px var(--primary) }

.heading { display: grid; grid-template-columns: 1fr auto; align-items: center }
.captain {
  display: flex;
  grid-column: 1 / -1;
  gap: 0.375rem;
  align-items: center;
  color: var(--muted-foreground);
  font-size: 0.875rem;
}

.headcount { display: flex; gap: 0.375rem; align-items: center; align-self: start; min-height: 2rem; font-size: 0.875rem }

.work { display: grid; gap: 0.5rem; align-content: start }
.steps { display: grid; gap: 0.25rem; padding: 0; list-style: none }
.steps li {
  display: flex;
  gap: 0.5rem;
  justify-content: space-between;
  padding: 0.375rem 0.5rem;
  border-radius: calc(var(--radius) / 2);
  background: var(--muted);
  font-size: 0.875rem;
}
.steps b { font-variant-numeric: tabular-nums; font-weight: 600; white-space: nowrap }
.total { padding-inline: 0.5rem; color: var(--muted-foreground); font-size: 0.8125rem; text-align: end }
