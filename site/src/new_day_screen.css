textarea { min-height: 16rem }

.preview { align-self: start; padding: 1.25rem; border-radius: var(--radius); background: var(--muted) }
.preview b { white-space: nowrap }
