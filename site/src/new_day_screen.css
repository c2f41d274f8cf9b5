form { max-width: none }
textarea { min-height: 16rem; max-height: none }

.preview { align-self: start; padding: 1.25rem; border-radius: var(--radius); background: var(--muted) }
.preview small { white-space: normal }
.preview button { border: 1px solid var(--input); background: var(--card) }
.preview b { white-space: nowrap }
