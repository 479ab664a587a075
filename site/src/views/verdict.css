.verdict { display: grid; gap: 0.875rem }

h2 { max-width: 58rem; font-size: 1.5rem; font-weight: 400; line-height: 1.35; text-wrap: pretty }
.saving { color: var(--primary-text) }
.canceled { color: var(--canceled-text) }

.stats { margin: 0 }
