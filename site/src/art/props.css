.post { stroke: #4a3550; stroke-width: 2.6 }
.waterline { fill: none; stroke: white; stroke-width: 1; stroke-opacity: 0.6 }
.string { fill: none; stroke: #4a3550; stroke-width: 0.9 }

.board { fill: #24604f }
.cloth { fill: #cf3f35 }
.stripe, .lettering { fill: #fff3df }
.lettering { font-family: var(--font-heading); font-weight: 700; text-anchor: middle }
.border { fill: none; stroke: #fff3df; stroke-width: 1.4 }
.hem { stroke: var(--gold); stroke-width: 6 }

.tinted { fill: #e2483a }
.tint-1 .tinted { fill: #8f5fd6 }
.tint-2 .tinted { fill: #ff8a3c }
.shine { fill: none; stroke: white; stroke-width: 7; stroke-linecap: round; stroke-opacity: 0.55 }

.paper { fill: #ff8742 }
.flame { fill: #ffd97a }
.ribs { fill: none; stroke: #c9482a; stroke-width: 1.6; stroke-opacity: 0.6 }
