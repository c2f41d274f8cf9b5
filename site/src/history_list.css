.events { max-width: none; padding: 0; list-style: none }
.events li {
  display: flex;
  flex-wrap: wrap;
  gap: 0 1rem;
  justify-content: space-between;
  padding-block: 0.5rem;
  border-bottom: 1px solid var(--border);
  overflow-wrap: anywhere;
}
