h2, p { margin: 0 }

.levels { display: grid; grid-template-columns: repeat(3, 1fr); gap: .4rem }
.levels button { min-height: 3rem; border: 1px solid var(--input); background: var(--card); font-size: 1.15rem }
.levels button[aria-pressed=true] { border-color: var(--primary); background: var(--primary); color: var(--primary-foreground) }

.gauge { display: block; width: 100%; background: var(--navy); fill: #dcebf8; font-size: 11px; text-anchor: middle }
.track, .shortfall { fill: none; stroke: #3d7fb3; stroke-width: 18 }
.shortfall { stroke: var(--charged) }
.tick { stroke: #dcebf8; stroke-width: 1.5 }
.departure { fill: var(--held); font-size: 9px }
.needle { fill: #fff; transition: rotate .4s }
