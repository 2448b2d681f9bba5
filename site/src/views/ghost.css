.way { fill: none; stroke: white; stroke-width: 3.5; stroke-dasharray: 0 9; stroke-linecap: round; stroke-opacity: 0.75 }

text {
  fill: white;
  stroke: var(--ink);
  stroke-width: 5;
  stroke-linejoin: round;
  paint-order: stroke;
  font-size: 21px;
  font-weight: 700;
  text-anchor: middle;
}

.all-three text { fill: var(--gold); font-size: 27px }
.glow { fill: var(--gold); fill-opacity: 0.85; stroke: white; stroke-width: 3 }

/* A small stage needs larger words. */
@media (width < 60rem) {
  text, .all-three text { font-size: var(--largest); stroke-width: 7 }
}
