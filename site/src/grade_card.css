.grade-card { --sieve-size: 3.25rem; --price-size: 1.375rem; display: grid; gap: 1rem; align-content: start }
.grade-card > * { margin: 0 }
.grade-card > header { display: flex; align-items: center; gap: 0.75rem }
.grade-card h2 { margin-inline-end: auto; font-size: 1.25rem }
.offered { border-color: var(--primary) }

.offer { padding: 0.5rem 0.75rem; border-radius: var(--radius); background: var(--muted); color: var(--muted-foreground) }
.offered .offer { background: var(--offer-background); color: var(--offer-text); font-weight: 600 }

form > button { width: 100% }
