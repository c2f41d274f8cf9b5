form { display: grid; gap: 0.5rem; align-content: start }

.stepper { display: flex; flex-wrap: wrap; gap: 0.25rem; align-items: center; font-size: 0.875rem }
.stepper span { flex: 1; white-space: nowrap }
.stepper input { width: 2.75rem; min-height: 2rem; height: auto; padding: 0; font-weight: 600; text-align: center }

/* A message about the number goes under the whole row. */
.stepper > :global(:not(span, button, input)) { order: 1; width: 100% }
