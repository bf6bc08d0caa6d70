.blueprint {
  display: block;
  width: 100%;
  height: auto;
  background:
    linear-gradient(#ffffff0a 1px, transparent 1px) 0 0 / 24px 24px,
    linear-gradient(90deg, #ffffff0a 1px, transparent 1px) 0 0 / 24px 24px,
    var(--navy);
  print-color-adjust: exact;
}

[data-tone=waiting] { --tone: #0e2f52 }
[data-tone=clear] { --tone: #3d7fb3 }
[data-tone=noted] { --tone: var(--held) }
[data-tone=charged] { --tone: var(--charged) }
[data-tone=skipped] { --tone: #7d8794 }

.part { fill: var(--tone); stroke: #dcebf8; stroke-width: 1.3; stroke-linejoin: round; transition: fill .25s }
.part[data-tone=skipped] { stroke-dasharray: 4 3 }
.part.selected { stroke: #fff; stroke-width: 4 }
.numbered .part, .pin { cursor: pointer }
.numbered .part:hover { fill: color-mix(in srgb, var(--tone) 75%, #fff) }

.fittings { fill: none; stroke: #dcebf8; stroke-opacity: .6; stroke-linejoin: round; pointer-events: none }

text { text-anchor: middle; dominant-baseline: central; user-select: none }
.pin circle { fill: var(--navy); stroke: #dcebf8 }
.pin text { fill: #fff; font-size: 12px; font-weight: 600 }
.pin.selected circle { fill: #fff }
.pin.selected text { fill: var(--navy) }
.captions { fill: #a9c6e2; font-size: 12px; letter-spacing: .12em; text-transform: uppercase }

.legend {
  display: flex;
  flex-wrap: wrap;
  gap: .3rem 1.1rem;
  justify-content: center;
  margin: 0;
  padding: .7rem 1rem;
  list-style: none;
  background: #0a2440;
  color: #dcebf8;
  font-size: .8rem;
  print-color-adjust: exact;
}
.legend li { display: flex; align-items: center; gap: .4rem; margin: 0 }
.legend span { width: .8rem; height: .8rem; border: 1px solid #dcebf8; border-radius: 3px; background: var(--tone) }
