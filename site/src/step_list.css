.work { display: grid; gap: 0.5rem; align-content: start }

.steps { display: grid; gap: 0.25rem; padding: 0; list-style: none }
.steps li {
  display: grid;
  gap: 0.375rem;
  padding: 0.375rem 0.5rem;
  border-radius: calc(var(--radius) / 1.5);
  background: var(--muted);
  font-size: 0.875rem;
}
.steps .offered { outline: 2px dashed var(--primary); outline-offset: -2px }
.offered small { color: var(--primary-text); font-weight: 600 }

.step { display: flex; gap: 0.5rem; justify-content: space-between; align-items: start; width: 100%; text-align: start }
button.step:hover .name { text-decoration: underline }
b { font-variant-numeric: tabular-nums; font-weight: 600; white-space: nowrap }
.foot { display: flex; align-items: center }
.total { flex: 1; padding-inline: 0.5rem; color: var(--muted-foreground); font-size: 0.8125rem; text-align: end }

.pass { border: 1px solid var(--input); background: var(--card); justify-content: start; width: 100%; height: auto; padding: 0.375rem 0.5rem; font-size: 0.8125rem; text-align: start; white-space: normal }
.words { display: grid; line-height: 1.3 }
.words :global(.effect) { font-size: 0.75rem; font-weight: 400 }
.arrow { display: flex }

/* On a phone the line runs down the page. */
@media (width < 40rem) {
  .arrow { rotate: 90deg }
}
