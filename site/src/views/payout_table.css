.payout { display: grid; gap: 2px; min-width: 2.5rem }
.shares { display: flex; height: 5px; overflow: hidden; border-radius: 2px; background: var(--hatching) }
.shares > * { background: var(--paid) }
.shares > .deducted { margin-inline-start: auto; background: var(--stipple) }

section :global(.payout-table :is(th, td):not(:first-child)) { padding-inline: 0.375rem }
