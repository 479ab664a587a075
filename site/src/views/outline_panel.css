.outline {
  position: sticky;
  top: 1rem;
  display: flex;
  flex-direction: column;
  gap: 0.625rem;
  max-height: calc(100dvh - 5.5rem);
  padding-inline: 0.875rem;
}

header p { margin: 0; font-size: 0.85rem }

.outline :global(.tree) { min-height: 4rem; padding: 0; border: 0; background: none; overflow-y: auto }
.outline :global(.tree-row) { border-inline-start: 3px solid transparent; border-radius: 0 }
.outline :global(.tree-text) { flex: 1 }

/* The switches show which branches are units, so they can't wait for the pointer. */
.outline :global(.tree-buttons) { display: flex; visibility: visible; opacity: 1; min-width: 2.5rem; justify-content: end }

/* Names with crops need the room, and a field has no switch. */
.outline :global(.tree:has(.crop) .tree-row:not(:has(.is-branch)) .tree-buttons) { display: none }

/* A unit's rows share one band of color. */
.outline :global(.tree-row:has(.is-unit, .is-member)) { border-inline-start-color: var(--surplus) }
.outline :global(.tree-row:has(.is-unit)) { box-shadow: inset 0 2px var(--card) }
.outline :global(.tree-row:has(.is-unit, .is-member):not([aria-selected=true])) {
  background-color: color-mix(in srgb, var(--surplus) 9%, transparent);
}

.outline :global(.tree-row[aria-selected=true]) {
  background-color: color-mix(in srgb, var(--surplus) 32%, transparent);
}

.node { display: flex; flex: 1; align-items: center; gap: 0.375rem; min-width: 0; white-space: nowrap }
.node :global(svg) { flex: none; color: var(--primary-text) }
.name { overflow: hidden; text-overflow: ellipsis }
.is-branch .name { font-weight: 600 }
.node small { margin-inline-start: auto; color: var(--muted-foreground); font-variant-numeric: tabular-nums }
.is-branch.is-unit small { color: var(--primary-text); font-weight: 600 }

@media (max-width: 60rem) {
  .outline { position: static; max-height: 32rem }
}

@media print {
  .outline { position: static; max-height: none; order: 1; break-inside: avoid }
  .outline :global(.tree) { overflow: visible }
  .outline header p, .outline :global(.inspector) { display: none }
}
