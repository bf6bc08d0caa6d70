h2, p { margin: 0 }
.job { display: grid; grid-template-columns: minmax(0, 1fr) auto; gap: .3rem 1rem; align-items: center; padding-top: .75rem; border-top: 1px solid var(--border) }
.job :global(ol) { grid-column: 1 / -1 }
