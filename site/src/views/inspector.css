.inspector { display: grid; flex: none; gap: 0.5rem; padding-top: 0.625rem; border-top: 1px solid var(--border) }
.fields { display: grid; grid-template-columns: minmax(0, 1fr) 6.5rem; gap: 0.5rem }
.fields.of-farm { grid-template-columns: minmax(0, 1fr) 5.25rem 5.75rem; white-space: nowrap }
.fields input { min-width: 0; width: 100% }
.row:not(.toolbar) { flex-wrap: nowrap }
