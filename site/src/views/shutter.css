.shutter { position: relative; z-index: 1; display: block; width: 100%; overflow: visible; clip-path: inset(-50% -10% 0) }
.button { fill: #e2483a; stroke: var(--ink); stroke-width: 2 }
.finger path { fill: none; stroke-linecap: round; stroke-linejoin: round }
.knuckle { stroke: var(--ink); stroke-width: 18 }
.skin { stroke: var(--skin); stroke-width: 14.5 }
.nail { stroke: #fff; stroke-width: 4.5; opacity: 0.55 }
.fist { fill: var(--skin); stroke: var(--ink); stroke-width: 1.8 }
.timer { fill: var(--ink) }
.countdown { fill: white; font-size: 21px; font-weight: 700; font-variant-numeric: tabular-nums; text-anchor: middle }
