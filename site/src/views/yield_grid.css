.row { --gap: 0.375rem }
form input { width: 5rem }

section :global(.yield-grid :is(th, td):nth-child(n + 3)) { padding-inline: 2px }
section :global(.yield-grid th:nth-child(n + 3)) { padding-inline-end: 0.5rem }
section :global(.yield-grid :is(th, td):nth-child(2)) { padding-inline: 0 0.5rem }
section :global(.yield-grid td) { padding-block: 2px }

input.entry {
  width: 100%;
  min-width: 0;
  padding-inline: 0 0.25rem;
  border-color: var(--border);
  border-radius: 4px;
  outline-offset: -2px;
  font-variant-numeric: tabular-nums;
  text-align: end;
}

input.short { background: color-mix(in srgb, var(--loss-text) 13%, var(--card)); color: var(--loss-text); font-weight: 600 }
input.other-crop { border-color: transparent; background: color-mix(in srgb, var(--foreground) 12%, var(--card)) }
