.entries { max-width: 46rem; margin: 0; padding: 0; list-style: none }
li { display: grid; grid-template-columns: 2rem minmax(0, 1fr); gap: .9rem; margin: 0; padding-bottom: 1.25rem }
li:not(:last-child) { background: linear-gradient(var(--input), var(--input)) 1rem 0 / 1px 100% no-repeat }
li > div > .row { min-height: 2rem }
p { margin: 0; overflow-wrap: anywhere }
.mark { display: grid; place-items: center; height: 2rem; border-radius: 50%; background: var(--navy); color: #fff }
.card { --gap: .5rem; margin-top: .3rem; padding: .4rem 1rem .8rem }
.card :global(dl > div:first-child) { border-top: 0 }
.taken-back .mark { background: var(--muted-foreground); color: var(--paper) }
li button { margin-top: .3rem }
