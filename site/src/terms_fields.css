legend { font-family: var(--font-heading); font-size: 1.125rem; font-weight: 600 }
