path, circle { fill: none; stroke-linecap: round; stroke-linejoin: round }

.direct { stroke: #c81e1e; stroke-width: 2; stroke-dasharray: 1 7; stroke-opacity: 0.85 }
.reflected { stroke: white; stroke-width: 2; stroke-opacity: 0.75 }
.closing { stroke: var(--own); stroke-width: 5 }

.skim-line { opacity: 0.75 }
.skim-line path { stroke: var(--ink); stroke-width: 2.5; stroke-dasharray: 12 9 }

.skim-line text {
  fill: var(--ink);
  stroke: white;
  stroke-width: 4;
  stroke-linejoin: round;
  paint-order: stroke;
  font-size: 20px;
  font-style: italic;
  font-weight: 400;
  text-anchor: middle;
}

@media (width < 60rem) {
  .skim-line text { font-size: 28px }
}
