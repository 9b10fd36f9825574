.grade-bar { display: flex; flex-wrap: wrap; justify-content: space-between; align-items: baseline; gap: 0.375rem 1rem; print-color-adjust: exact }
.grade-bar + .grade-bar { margin-top: 1.25rem }
.grade-bar p { margin: 0 }

.bar { position: relative; display: flex; width: 100%; height: 1.75rem; border-radius: 0.375rem; overflow: hidden }
.batches { position: absolute; inset-block: 0; inset-inline-end: 0; display: grid; grid-auto-flow: column; grid-auto-columns: 1fr }
.batches i + i, .after-stock i { border-inline-start: 2px solid var(--background) }

.spare { background: color-mix(in srgb, var(--grade) 20%, transparent) }
.full-price { background: var(--grade) }
.discounted { background: repeating-linear-gradient(135deg, var(--grade) 0 3px, transparent 3px 6px) }

.key { display: flex; flex-wrap: wrap; gap: 0 1rem; margin: 0; padding: 0; list-style: none; color: var(--muted-foreground); font-size: 0.8125rem }
.key li { display: flex; align-items: center; gap: 0.375rem; margin: 0 }
.key i { width: 0.75rem; height: 0.75rem; border-radius: 0.1875rem }

/* The line under a bar is dark for stock, and pale for what the batches make. */
.sources { display: flex; flex-wrap: wrap; justify-content: space-between; gap: 0.25rem 1rem; width: 100%; color: var(--muted-foreground); font-size: 0.8125rem }
.sources > span { display: flex; align-items: center; gap: 0.375rem }
.sources i { width: 0.75rem; height: 0.375rem; border-radius: 0.1875rem }
.line { display: flex; width: 100%; height: 0.375rem; border-radius: 0.1875rem; overflow: hidden }
.from-stock { background: var(--foreground) }
.from-batches { background: color-mix(in srgb, var(--foreground) 18%, transparent) }

@media (max-width: 40rem) { .key { order: 1 } }
@media (prefers-reduced-motion: no-preference) { .bar > span { transition: width 0.4s } }
