.offers { display: grid; gap: 0.5rem; padding: 0; list-style: none }
.offers > li {
  display: flex;
  flex-wrap: wrap;
  gap: 0.5rem 0.875rem;
  align-items: center;
  padding: 0.75rem 1rem;
  border: 1px dashed var(--input);
  border-radius: var(--radius);
}
.offers > .yours { border: 1px solid var(--primary); background: color-mix(in oklab, var(--primary) 9%, var(--card)) }

.about { flex: 1 1 15rem; display: grid; gap: 0.125rem; overflow-wrap: anywhere }
h2 { font-size: 1rem }
.loads { display: flex; flex-wrap: wrap; gap: 0 1rem; font-size: 0.875rem }
.loads .effect { font-weight: 600 }
