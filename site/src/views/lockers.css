.counting { display: grid; grid-template-columns: minmax(0, 1fr) 19rem; gap: 1.25rem; align-items: start }
.lockers { display: grid; grid-template-columns: repeat(auto-fill, minmax(min(20rem, 100%), 1fr)); gap: 1rem }

.locker { display: flex; flex-direction: column; gap: .4rem; padding: .9rem 1rem }
.locker > :global(*) { margin: 0 }
header { display: flex; align-items: center; justify-content: space-between; min-height: 2.25rem }
h2 { margin: 0; font-size: 1.15rem }
.locker > footer { display: grid; grid-auto-flow: column; grid-auto-columns: minmax(0, 1fr); gap: .5rem; margin-top: auto; padding-top: .5rem; font-size: .85rem }

.locker:not(.counted) :global(input) { border-style: dashed; color: var(--muted-foreground); font-weight: 400 }

@media (max-width: 52rem) {
  .counting { grid-template-columns: minmax(0, 1fr) }
}
