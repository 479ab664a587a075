.years { display: flex; margin-top: 0.5rem; overflow-x: auto }

.year {
  background: var(--card);
  display: grid;
  container-type: inline-size;
  flex: 1 0 0.875rem;
  grid-template-columns: 1fr;
  gap: 0.25rem;
  max-width: 9rem;
  padding: 1.25rem 0 0.25rem;
  border-radius: 8px;
  text-align: center;
  outline-offset: -2px;
}

.year:hover { background: color-mix(in srgb, var(--foreground) 4%, var(--card)) }
.year[aria-pressed=true] { background: color-mix(in srgb, var(--canceled) 16%, var(--card)) }
.year[aria-pressed=true] .label { color: var(--foreground); font-weight: 700 }

.bar {
  position: relative;
  display: flex;
  flex-direction: column-reverse;
  align-items: center;
  height: 5rem;
  border-bottom: 1px solid var(--input);
}

.bar > * { flex: none }
.paid, .canceled, .deducted { width: 56%; transition: height 0.4s }
.paid { background: var(--paid) }
.canceled { background: var(--hatching) }
.deducted { background: var(--stipple) }

.premium {
  position: absolute;
  inset-inline: 0;
  border-top: 1px dashed var(--foreground);
  opacity: 0.6;
  transition: bottom 0.4s;
}

small { position: absolute; font-size: 0.72rem; line-height: 1.4; transition: bottom 0.4s }
.label { color: var(--muted-foreground); font-size: 0.85rem }

@container (max-width: 2.4rem) {
  small { display: none }
  .label { justify-self: center; font-size: 0.72rem; line-height: 1; writing-mode: vertical-rl }
}

@media (prefers-reduced-motion: reduce) {
  .bar > * { transition: none }
}
