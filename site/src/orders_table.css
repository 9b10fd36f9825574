.grade-name::before { content: ""; display: inline-block; width: 0.625rem; height: 0.625rem; margin-inline-end: 0.5rem; border-radius: 50%; background: var(--grade) }
.prices { display: inline-grid; justify-items: end; padding-block: 0.125rem }
.discounted { margin-inline-end: -0.375rem; padding-inline: 0.375rem; border-radius: 0.375rem; background: var(--offer-background); color: var(--offer-text) }
.void { color: var(--muted-foreground); text-decoration: line-through }
.trader { display: inline-grid; padding-block: 0.125rem }
.reduced { display: block; color: var(--muted-foreground); white-space: nowrap }
.trader small { color: var(--muted-foreground); font-weight: normal; overflow-wrap: anywhere }
.trader .badge { justify-self: start; margin-block-start: 0.125rem }
