.masthead {
  grid-column: 1 / -1;
  display: flex;
  flex-wrap: wrap;
  align-items: center;
  justify-content: space-between;
  gap: 0.5rem 1rem;
}

hgroup { display: flex; flex-wrap: wrap; align-items: baseline; gap: 0 1rem }
h1 { font-size: 1.5rem }
h1 :global(svg) { margin-right: 0.5rem; color: var(--canceled) }
p { margin: 0; color: var(--muted-foreground) }
