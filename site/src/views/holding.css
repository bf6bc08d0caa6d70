.offers { margin: 0 }
.offers > p { margin: 0 0 .5rem }
.offer { display: flex; align-items: center; justify-content: space-between; gap: 1rem; margin: 0; padding: .5rem 0; border-top: 1px solid var(--border); overflow-wrap: anywhere }
.offer button { flex: none }
