.verdict { display: grid; gap: 0.625rem }

h2 { max-width: 58rem; min-height: 2lh; font-size: 1.4rem; font-weight: 400; line-height: 1.35; text-wrap: pretty }
.saving { color: var(--primary-text) }
.canceled { color: var(--canceled-text) }
.deductible { margin: 0 }

.stats { margin: 0 }
.stats > :global(div) { gap: 0; padding: 0; border: 0 }
dd:not(.muted) { font-size: 1.4rem }

/* A worst year that's given by the acre needs more than its share of the row. */
@media (min-width: 75rem) {
  .stats { grid-template-columns: repeat(3, 1fr) minmax(max-content, 1fr) }
}
