.signing { display: grid; gap: .3rem }
.pad { border: 1px dashed var(--input); border-radius: var(--radius); background: var(--muted) }
.pad svg { touch-action: none; cursor: crosshair }
svg { display: block; width: 100%; height: auto }
.signature { max-width: 16rem }
path { fill: none; stroke: var(--primary-text); stroke-width: 2.5; stroke-linecap: round; stroke-linejoin: round }
