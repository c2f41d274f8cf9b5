/* The tables share their rows, so that their bars, headcounts and steps line up. */
.table {
  display: grid;
  grid-row: span 4;
  grid-template-rows: subgrid;
  grid-template-columns: minmax(0, 1fr);
  gap: 0.75rem;
  padding: 0.875rem;
  border: 1px solid var(--border);
  border-radius: var(--radius);
  background: var(--card);
  overflow-wrap: anywhere;
  scroll-margin-top: 5rem;
}
.mine { border-color: var(--primary); box-shadow: 0 0 0 1px var(--primary) }

.heading { display: grid; grid-template-columns: 1fr auto; align-items: center; align-content: start }
h3 { font-size: 1.0625rem }
.captain {
  display: flex;
  flex-wrap: wrap;
  grid-column: 1 / -1;
  gap: 0.375rem;
  align-items: center;
  color: var(--muted-foreground);
  font-size: 0.875rem;
}

.people { display: grid; grid-template-columns: minmax(0, 1fr); gap: 0.5rem; align-content: start }
.headcount { display: flex; gap: 0.375rem; align-items: center; align-self: start; min-height: 2rem; font-size: 0.875rem }
