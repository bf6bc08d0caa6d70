.paper {
  --figure-size: 1.4rem;
  display: grid;
  grid-template-columns: minmax(0, 1fr);
  gap: 1.5rem;
  width: 100%;
  max-width: 50rem;
  margin-inline: auto;
  padding: clamp(1rem, 4vw, 2.5rem);
  border: 1px solid var(--border);
  border-top: 6px solid var(--navy);
  border-radius: 4px;
  background: var(--card);
  box-shadow: 0 6px 24px #0e2f5214;
}

header { display: flex; flex-wrap: wrap; align-items: baseline; justify-content: space-between; gap: .5rem 2rem }
header strong { color: var(--foreground) }
h2 { font-size: 1.8rem }
h2, p { margin: 0 }
.paper :global(h3) { margin: 0 0 .5rem; color: var(--muted-foreground); font-family: var(--font-sans); font-size: .78rem; letter-spacing: .1em; text-transform: uppercase }

section { margin: 0 }
ol { max-width: none; margin: 0; padding: 0; list-style: none }
.paper :global(label), .paper :global(textarea) { max-width: none }

.item { margin: 0; display: grid; grid-template-columns: minmax(0, 1fr) auto; gap: .25rem 1rem; padding: .7rem 0; border-top: 1px solid var(--border); break-inside: avoid; overflow-wrap: anywhere }
.item > p { grid-column: 1 }
.awaiting { margin-bottom: .7rem }
.amount { font-weight: 600; text-align: end; font-variant-numeric: tabular-nums }
.amount.disputed { color: var(--warning) }
.follow-ups .item > p { grid-column: 1 / -1 }
.refunded { grid-area: 1 / 2; color: var(--success); font-weight: 600; font-variant-numeric: tabular-nums }

.item :global(.respond) { grid-column: 2; align-self: start; justify-self: end }
.item :global(.objection) { display: grid; grid-column: 1 / -1; gap: .4rem; margin-top: .3rem; padding: .7rem .85rem; border-inline-start: 3px solid var(--held); background: var(--warning-soft) }

@media print {
  .paper { gap: 1rem; max-width: none; padding: 0; border: 0; box-shadow: none }
  .item { padding: .4rem 0 }
}
