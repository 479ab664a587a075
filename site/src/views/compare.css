.winners { display: grid; grid-template-columns: repeat(auto-fit, minmax(min(18rem, 100%), 1fr)); gap: 1.25rem }

.winner { display: grid; align-content: start; gap: 0.375rem }
.winner header { min-height: 1.75rem }
.winner strong { color: var(--primary-text); font-family: var(--font-heading); font-size: 2rem; line-height: 1.1 }
.winner ul { display: flex; flex-wrap: wrap; gap: 0.375rem; margin: 0.25rem 0 0; padding: 0 }
.winner li { margin: 0; white-space: normal }

.in-use { display: inline-flex; align-items: center; gap: 0.25rem; color: var(--primary-text); font-size: 0.85rem; white-space: nowrap }
.best { color: var(--primary-text); font-weight: 700 }
