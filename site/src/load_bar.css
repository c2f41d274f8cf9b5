.load { --bar: var(--primary); position: relative; display: grid; grid-template-rows: 1fr auto; gap: 0.375rem; height: 8.5rem }
.slowest { --bar: var(--slow) }

.track { display: flex; flex-direction: column-reverse; min-height: 0; border-bottom: 2px solid var(--border) }
.bar {
  display: flex;
  flex-direction: column-reverse;
  gap: 2px;
  overflow: hidden;
  border-radius: 0.375rem 0.375rem 0 0;
  transition: flex-basis 400ms;
}
.bar > div { background: var(--bar); transition: background 400ms }
.bar > div:nth-child(even) { opacity: 0.8 }

.unknown {
  grid-row: span 2;
  align-items: center;
  justify-content: center;
  border: 2px dashed var(--border);
  border-radius: 0.375rem;
  color: var(--muted-foreground);
  font-size: 0.875rem;
}

p { color: var(--muted-foreground); font-size: 0.8125rem }
b { color: var(--foreground); font-size: 1.125rem }
.badge { position: absolute; top: 0.375rem; right: 0.375rem; background: var(--card); color: var(--slow-text) }

/* On a phone the tables are one above another, so the bars lie down. */
@media (width < 40rem) {
  .load { height: 3.5rem }
  .track, .bar { flex-direction: row }
  .track:not(.unknown) { border: 0; border-radius: 0.375rem; background: var(--muted) }
  .bar { border-radius: 0.375rem }
  .badge { top: auto; right: 0; bottom: 0 }
}
