.bag-price { display: grid; justify-items: end; line-height: 1.25; font-variant-numeric: tabular-nums }
.bag-price strong { font-size: var(--price-size, 1rem) }
.bag-price :is(del, span) { color: var(--muted-foreground); font-size: 0.8125rem }
