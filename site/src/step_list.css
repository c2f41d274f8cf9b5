.work { display: grid; gap: 0.5rem; align-content: start }

.steps { display: grid; gap: 0.25rem; padding: 0; list-style: none }
.steps li {
  display: grid;
  gap: 0.375rem;
  padding: 0.375rem 0.5rem;
  border-radius: calc(var(--radius) / 1.5);
  background: var(--muted);
  font-size: 0.875rem;
}
.steps .offered { outline: 2px dashed var(--primary); outline-offset: -2px }
.offered small { color: var(--primary-text); font-weight: 600 }

.step { display: flex; gap: 0.5rem; justify-content: space-between }
b { font-variant-numeric: tabular-nums; font-weight: 600; white-space: nowrap }
.total { padding-inline: 0.5rem; color: var(--muted-foreground); font-size: 0.8125rem; text-align: end }

.arrow { display: flex }

/* On a phone the line runs down the page. */
@media (width < 40rem) {
  .arrow { rotate: 90deg }
}
