.summary { display: grid; grid-template-columns: minmax(0, 1fr); gap: 0; margin: 0 }
.summary > div { display: grid; grid-template-columns: 8.5rem minmax(0, 1fr); gap: .2rem 1rem; padding: .55rem 0; border-top: 1px solid var(--border) }
dt { color: var(--muted-foreground); font-weight: 400 }
dd { grid-column: 2; margin: 0; overflow-wrap: anywhere }
