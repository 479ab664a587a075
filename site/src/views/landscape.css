.scroller { overflow-x: auto; border-radius: 8px }

/* Nothing here has a gap, a border or a least width, since widths have to stay true to the acres. */
.landscape {
  --height: 12.5rem;
  --label-room: 1.5rem;
  display: flex;
  min-width: calc(var(--fields) * 4.125rem);
}

.paddock, .plot { position: relative; display: flex; flex-direction: column; flex-basis: 0; min-width: 0 }
.plots { display: flex }

.paddock + .paddock::before {
  content: "";
  position: absolute;
  z-index: 1;
  inset: 0 auto 0 -2px;
  width: 4px;
  background: light-dark(#6b4e2e, #a78a63);
}

.name, .above { background-color: light-dark(#edf4f8, #1a242c) }

.name {
  height: 2.5rem;
  padding: 0.375rem 0.125rem 0;
  overflow: hidden;
  color: var(--muted-foreground);
  font-size: 0.72rem;
  line-height: 1.25;
  text-align: center;
  text-overflow: ellipsis;
}

.plot:focus-visible { z-index: 2; outline-offset: -2px }
.plot:is(:hover, :focus-visible) .name { color: var(--foreground) }

.above, .below { display: flex; box-sizing: content-box; flex-direction: column }

.above {
  justify-content: end;
  height: calc(var(--height) * var(--sky));
  padding-top: var(--label-room);
  border-bottom: 2px solid light-dark(#4a3a26, #b9a27f);
}

.below {
  height: calc(var(--height) * (1 - var(--sky)));
  padding-bottom: var(--label-room);
  background: light-dark(#eadfc8, #2e261a);
}

.earth { position: relative; display: flex; flex: none; flex-direction: column; margin-inline: 1px }
.earth, .canceled { transition: height 0.6s ease-in-out }
.canceled { border-radius: inherit; background: var(--hatching) }

.above .earth { border-radius: 4px 4px 0 0; background: var(--surplus) }
.below .earth { justify-content: end; border-radius: 0 0 4px 4px; background: var(--paid) }

.earth small { position: absolute; inset-inline: -1rem; font-size: 0.75rem; font-weight: 600; text-align: center }
.above small { bottom: 100%; color: var(--primary-text) }
.below small { top: 100%; color: var(--loss-text) }

.signpost {
  container-type: inline-size;
  display: flex;
  flex: 1;
  flex-wrap: wrap;
  align-content: start;
  justify-content: center;
  gap: 0 0.75rem;
  min-height: 3.5rem;
  padding: 0.5rem 0.125rem;
  overflow: hidden;
  background: light-dark(#f6efdf, #241f16);
  font-size: 0.85rem;
  line-height: 1.35;
  text-align: center;
}

.signpost b { flex-basis: 100%; overflow: hidden; text-overflow: ellipsis }
.is-paid { color: var(--paid); font-weight: 600 }
.is-canceled { color: var(--canceled-text); font-weight: 600 }

@container (max-width: 9rem) {
  .signpost > * { font-size: 0.72rem }
}

/* A clipped amount would read as a smaller one, and the table below has them all. */
@container (max-width: 2.75rem) {
  .signpost > * { display: none }
}

@media print {
  .landscape { min-width: 0 }
}

@media (prefers-reduced-motion: reduce) {
  .earth, .canceled { transition: none }
}
