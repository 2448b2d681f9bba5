.trail { fill: none; stroke: white; stroke-linecap: round; stroke-linejoin: round; stroke-opacity: 0.25 }
.ring { fill: none; stroke: white; stroke-width: 2.5; stroke-linejoin: round }

.award {
  fill: white;
  stroke: var(--ink);
  stroke-width: 6;
  stroke-linejoin: round;
  paint-order: stroke;
  font: italic 700 var(--largest) var(--font-heading);
  text-anchor: middle;
}

.best { fill: var(--gold) }
