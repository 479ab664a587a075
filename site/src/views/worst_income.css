span, small { white-space: nowrap }
small { color: var(--muted-foreground); font-size: max(0.85rem, 0.55em); font-weight: 400; letter-spacing: normal }
