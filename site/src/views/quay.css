.berths { display: grid; grid-template-columns: repeat(auto-fill, minmax(min(20rem, 100%), 1fr)); gap: 1.25rem }
.berth { display: flex; flex-direction: column; gap: 0; padding: 0; overflow: hidden }
.berth > :global(svg) { margin: 0 }
.about { --gap: .6rem; flex: 1; margin: 0; padding: 1rem 1.1rem 1.1rem }
.about > .row:first-child { align-items: baseline }
h2, p { margin: 0 }
.actions { margin-top: auto; padding-top: .3rem }
.dispute { color: var(--warning) }

.promises { display: grid; grid-template-columns: repeat(auto-fit, minmax(min(16rem, 100%), 1fr)); gap: 1.25rem; max-width: none; margin-block: 2rem; padding: 0; list-style: none; color: var(--muted-foreground) }
.promises li { margin: 0; padding-inline: 1.1rem }
.promises strong { display: block; color: var(--foreground); font-family: var(--font-heading); font-size: 1.1rem }
