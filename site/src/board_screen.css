h1 { overflow-wrap: anywhere }

.facts { display: flex; flex-wrap: wrap; gap: 0.25rem 1.25rem; max-width: none }
.facts span { display: inline-flex; gap: 0.375rem; align-items: center; overflow-wrap: anywhere }

.line {
  display: grid;
  grid-template-columns: repeat(auto-fit, minmax(min(12.5rem, 100%), 1fr));
  gap: 0.75rem;
  padding: 0;
  list-style: none;
}
