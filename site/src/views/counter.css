.counter { display: flex; align-items: center; gap: .3rem }
.counter > span { flex: 1; min-width: 0; overflow-wrap: anywhere }
.counter small { display: block }
.counter input { width: 3.2rem; text-align: center; font-weight: 600 }
.counter.short input { background: var(--warning-soft); color: var(--warning) }
.danger { text-align: end }
