.scroller { overflow-x: auto; border-radius: 8px }
.more { display: flex; align-items: center; justify-content: end; gap: 0.375rem; color: var(--foreground) }

/* Nothing in it has a gap, a border or a least width, since widths have to stay true to the acres.
   It scrolls only to keep the signposts readable, and the fields wide enough to point at. */
.landscape {
  --height: 12.5rem;
  --label-room: 1.5rem;
  --fence: light-dark(#6b4e2e, #a78a63);
  min-width: max(var(--letters) * 1ch, var(--fields) * 0.5rem);
  background: light-dark(#f6efdf, #241f16);
  font-size: 0.72rem;
}

.paddocks, .paddock, .signposts { display: flex }
.paddock, .plot, .signpost { position: relative; min-width: 0 }
.plot { display: flex; flex-direction: column; flex-basis: 0 }

.paddock + .paddock::before, .signpost + .signpost::before {
  content: "";
  position: absolute;
  z-index: 1;
  inset: 0 auto 0 -1px;
  width: 2px;
  background: var(--fence);
  pointer-events: none;
}

.fence-lines { display: block; width: 100%; height: 1.25rem; stroke: var(--fence); stroke-width: 2px }

/* A label shows whole or not at all. A word that's too wide drops below the float, which makes the
   text too tall for its room, and text that's too tall wraps to a second column, out of sight. */
.label { display: flex; flex-flow: column wrap; height: var(--room); overflow: clip; text-align: center }
.label::before { content: ""; width: 100% }
.label > * { width: 100%; padding-inline: 1px 2px; overflow-wrap: normal }
.label > *::before { content: ""; float: left; width: 1px; height: var(--room) }

.plot > .label, .above { background-color: light-dark(#edf4f8, #1a242c) }
.plot > .label { --room: 2.125rem; box-sizing: content-box; padding-top: 0.375rem }
.name { color: var(--muted-foreground); line-height: 1.25 }

.plot:focus-visible { z-index: 2; outline-offset: -2px }
.plot:is(:hover, :focus-visible) .name { color: var(--foreground) }

.above, .below { display: flex; box-sizing: content-box; flex-direction: column }

.above {
  justify-content: end;
  height: calc(var(--height) * var(--sky));
  padding-top: var(--label-room);
  border-bottom: 2px solid light-dark(#4a3a26, #b9a27f);
}

.below {
  height: calc(var(--height) * (1 - var(--sky)));
  padding-bottom: var(--label-room);
  background: light-dark(#eadfc8, #2e261a);
}

.earth { position: relative; display: flex; flex: none; flex-direction: column; margin-inline: 2% }
.earth, .canceled, .deducted { transition: height 0.6s ease-in-out }
.canceled { border-radius: inherit; background: var(--hatching) }
.deducted { margin-bottom: auto; background: var(--stipple) }

.above .earth { border-radius: 4px 4px 0 0; background: var(--surplus) }
.below .earth { justify-content: end; border-radius: 0 0 4px 4px; background: var(--paid) }

.earth .label { --room: 1.125rem; position: absolute; inset-inline: -2% }
.earth small { font-size: 0.75rem; font-weight: 600; line-height: var(--room) }
.above .label { bottom: 100%; color: var(--primary-text) }
.below .label { top: 100%; color: var(--loss-text) }

.signpost {
  container-type: inline-size;
  display: flex;
  flex-wrap: wrap;
  align-content: start;
  justify-content: center;
  gap: 0 0.75rem;
  min-height: 3rem;
  padding: 0 0.125rem 0.5rem;
  font-size: 0.85rem;
  line-height: 1.35;
  overflow-wrap: anywhere;
  text-align: center;
}

.signpost b { flex-basis: 100%; text-wrap: balance }
.signpost b.is-alone { font-weight: 400 }
.is-paid { color: var(--paid); font-weight: 600 }
.is-canceled { color: var(--canceled-text); font-weight: 600 }
.is-deducted { color: var(--loss-text); font-weight: 600 }

@container (max-width: 9rem) {
  .signpost > * { font-size: 0.72rem }
}

@media print {
  .landscape { min-width: 0 }
  .more { display: none }

  /* Paper can't scroll, and the table below has every unit. */
  @container (max-width: 2.75rem) {
    .signpost > * { display: none }
  }
}

@media (prefers-reduced-motion: reduce) {
  .earth, .canceled, .deducted { transition: none }
}
