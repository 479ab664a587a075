/* This keeps the cell cursor clear of the text in the outer columns. */
section :global(.field-grid :is(th, td):first-child) { padding-inline-start: 0.5rem }
section :global(.field-grid :is(th, td):last-child) { padding-inline-end: 0.5rem }
