.later-check { max-width: 36rem }
.card { --gap: .6rem; max-width: none; margin: 0; padding: 1rem }
.row { min-height: 2.25rem }
h2, p { margin: 0 }
h2 { font-size: 1.15rem }
.pairs { gap: .5rem; align-items: center }
.pairs > :global(.badge) { justify-self: end }
.primary { min-height: 2.75rem }
.waiting :global(input) { border-style: dashed; color: var(--muted-foreground); font-weight: 400 }
