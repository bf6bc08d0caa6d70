.words { margin: 0; white-space: pre-wrap; overflow-wrap: anywhere }

.signatures { display: grid; grid-template-columns: 1fr 1fr; gap: 2rem; align-items: end; margin-top: 1rem; break-inside: avoid }
.signatures p { display: grid; margin: 0; padding-top: .4rem; border-top: 1px solid var(--foreground) }

.unchecked { max-width: 50rem; margin-inline: auto }
