.grade-card { --sieve-size: 3.25rem; --price-size: 1.375rem; display: grid; gap: 1rem; align-content: start }
.grade-card > * { margin: 0 }
.grade-card > header { display: flex; align-items: center; gap: 0.75rem }
.grade-card h2 { margin-inline-end: auto; font-size: 1.25rem }
.offered { border-color: var(--primary) }

.offer { padding: 0.5rem 0.75rem; border-radius: var(--radius); background: var(--muted); color: var(--muted-foreground) }
.offered .offer { background: var(--offer-background); color: var(--offer-text); font-weight: 600 }

.quote { display: grid; gap: 0.25rem; font-variant-numeric: tabular-nums }
.quote > div { display: flex; justify-content: space-between; align-items: baseline; gap: 1rem }
.quote .total { padding-top: 0.25rem; border-top: 1px solid var(--border) }
.quote .total > * { color: var(--foreground); font-weight: 600 }
form > button { width: 100% }
