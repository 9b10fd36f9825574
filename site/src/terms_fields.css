legend { font-family: var(--font-heading); font-size: 1.125rem; font-weight: 600 }
.three-across { display: grid; grid-template-columns: repeat(auto-fill, minmax(11rem, 1fr)); gap: 1rem; width: 100% }
