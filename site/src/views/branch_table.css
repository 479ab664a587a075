.ahead { color: var(--primary-text) }
.behind { color: var(--loss-text) }

.need { display: inline-flex; align-items: center; gap: 0.5rem }
.figure { min-width: 4.25rem }

.gauge { position: relative; width: 5.5rem; height: 0.875rem; border-radius: 3px; background: var(--muted) }
.gauge > * { position: absolute; left: 0 }
.needed { inset-block: 0; border-radius: 3px; background: var(--hatching) }
.offered { inset-block: 0.25rem; background: var(--primary-text) }
