.quote { display: grid; gap: 0.25rem; font-variant-numeric: tabular-nums }
.quote > div { display: flex; justify-content: space-between; align-items: baseline; gap: 1rem }
.quote .total { padding-top: 0.25rem; border-top: 1px solid var(--border) }
.quote .total > * { color: var(--foreground); font-weight: 600 }
