.split-deposit { display: grid; gap: .5rem; min-width: min(28rem, 100%); print-color-adjust: exact }

.charged { --color: var(--charged) }
.held { --color: var(--held) }
.refund { --color: var(--refund) }

.bar { display: flex; height: .7rem; overflow: hidden; border-radius: 1rem; background: var(--accent) }
.bar span { background: var(--color); transition: width .3s }

dl { display: flex; flex-wrap: wrap; justify-content: space-between; gap: .4rem 1.25rem; margin: 0 }
dl > div { display: block }
dt { color: var(--muted-foreground); font-size: .8rem; font-weight: 400 }
div:not(.whole) > dt::before { content: ""; display: inline-block; width: .55rem; height: .55rem; margin-inline-end: .35rem; border-radius: 50%; background: var(--color) }
dd { margin: 0; font-size: var(--figure-size, 1.05rem); font-weight: 600; font-variant-numeric: tabular-nums }
.whole { text-align: end }

@media (max-width: 30rem) {
  dl { display: grid; grid-template-columns: 1fr 1fr }
  .whole { text-align: start }
}
