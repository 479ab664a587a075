span, small { white-space: nowrap }
small { color: var(--muted-foreground); font-family: var(--font-body, inherit); font-size: 0.85rem; font-weight: 400 }
