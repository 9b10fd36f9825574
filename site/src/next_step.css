.next-step { display: flex; flex-wrap: wrap; align-items: center; gap: 0.75rem; padding-block: 0.875rem }
.next-step > * { margin: 0 }
.next-step p { flex: 1 1 18rem; max-width: none }
