.weeks { display: grid; grid-template-columns: repeat(auto-fill, minmax(min(21rem, 100%), 1fr)); gap: 1rem; padding: 0; list-style: none }
.week { display: flex; flex-direction: column; gap: 0.375rem }
.week > header, .week > footer { display: flex; justify-content: space-between; align-items: center; gap: 0.75rem }
.week > header { align-items: start; margin-bottom: 0.5rem }
.week > footer { margin-top: auto; padding-top: 0.5rem }
.week > footer p { margin: 0 }

.grade-line { display: flex; align-items: center; gap: 0.75rem; margin-inline: -0.5rem; padding: 0.5rem; border-radius: var(--radius) }
.grade-line p { display: grid; margin-block: 0; margin-inline-end: auto }
.offered { background: var(--offer-background); color: var(--offer-text) }
.offered small { color: inherit }
