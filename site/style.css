@import "stet/look";

@palette { color: #3f6b35; gray: warm }

:root {
  --font-heading: "Iowan Old Style", "Palatino Linotype", Palatino, Charter, Georgia, serif;
  --radius: 8px;
  --paper: light-dark(#faf6ec, #191712);

  /* Each of these means the same thing in every drawing. */
  --surplus: light-dark(#5f9a4a, #6fae59);
  --paid: light-dark(#2d6aa3, #5f9fd9);
  --canceled: light-dark(#e2a222, #d99e2b);
  --canceled-text: light-dark(#8f5a00, #eeb84f);
  --loss-text: light-dark(#a63d20, #f09073);
  --hatching: repeating-linear-gradient(
    135deg, var(--canceled) 0 5px, color-mix(in srgb, var(--canceled) 55%, var(--card)) 5px 8px);
  --deducted: light-dark(#b5482a, #d9765a);
  --stipple: radial-gradient(color-mix(in srgb, var(--deducted) 40%, var(--card)) 1px, transparent 1.5px)
    0 0 / 5px 5px var(--deducted);
}

html, body { background: var(--paper) }
h2 { font-family: var(--font-heading); font-size: 1.2rem }

.page {
  display: grid;
  grid-template-columns: 22rem minmax(0, 1fr);
  align-items: start;
  gap: 1.25rem 1.75rem;
  max-width: 96rem;
  margin: 0 auto;
  padding: 1rem 1.5rem 3rem;
}

.page > main, .part { display: grid; grid-template-columns: minmax(0, 1fr); gap: 1rem }
.page > main > [role] { margin: 0; padding-block: 0 }

.toolbar { --gap: 0.25rem }

.panel {
  padding: 1rem 1.25rem;
  border: 1px solid var(--border);
  border-radius: 12px;
  background: var(--card);
}

.panel > header {
  display: flex;
  flex-wrap: wrap;
  align-items: center;
  justify-content: space-between;
  gap: 0.25rem 1rem;
}

.panel.empty { gap: 0.75rem; padding-block: 4rem }
.panel h2 { margin: 0 }
.panel.stack { --gap: 0.75rem }

/* These tables' columns grow to fit, so that no sum of money is cut off. */
:is(.plan-table, .branch-table, .unit-table) table { table-layout: auto }
:is(.plan-table, .branch-table, .unit-table) td:not(:first-child) { max-width: none }

/* The years share a table's spare room, which would otherwise all go to the last of them. */
.payout-table th:nth-child(n + 2), .yield-grid th:nth-child(n + 3) { width: auto }

.panel tr { --row-background: var(--card) }
.panel thead th { background: var(--card) }
.note { margin: 0; color: var(--muted-foreground); font-size: 0.85rem }

.pair { display: grid; grid-template-columns: repeat(2, minmax(0, 1fr)); gap: 0.75rem 1rem; align-items: start }

.legend { display: flex; flex-wrap: wrap; gap: 0.25rem 1rem; margin: 0; padding: 0; list-style: none; font-size: 0.85rem }
.legend li { display: flex; align-items: center; gap: 0.375rem; margin: 0; color: var(--muted-foreground) }
.legend li::before { content: ""; width: 0.875rem; height: 0.875rem; border-radius: 3px; background: var(--swatch) }
.legend .of-paid { --swatch: var(--paid) }
.legend .of-canceled { --swatch: var(--hatching) }
.legend .of-deducted { --swatch: var(--stipple) }
.legend .of-surplus { --swatch: var(--surplus) }
.legend .of-ground::before { height: 2px; background: var(--foreground) }
.legend .of-premium::before { height: 0; border-top: 2px dashed var(--foreground); border-radius: 0 }

@media (max-width: 60rem) {
  .page { grid-template-columns: minmax(0, 1fr); padding-inline: 0.75rem }
  .panel { padding-inline: 0.75rem }
}

@media print {
  html, body { background: none }
  .page { grid-template-columns: minmax(0, 1fr); padding: 0; print-color-adjust: exact }
  .panel { break-inside: avoid }
  .toolbar, [role=tablist], button.small { display: none }
}
