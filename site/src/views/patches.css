path { fill: none; stroke-linecap: round; stroke-linejoin: round }

.spots, .names { opacity: 0; transition: opacity 0.3s }
.afterward, .spots.faded { opacity: 0.25 }
.next { opacity: 1 }

/* While she warms up, every patch shows with its name, and brightens as she finds it. */
.spots.on_show { opacity: 0.85 }
.names.on_show, .found { opacity: 1 }
.found .halo, .found .patch { stroke-opacity: 0.95 }

.halo { stroke: white; stroke-width: 19; stroke-opacity: 0.55 }
.patch { stroke: var(--own); stroke-width: 14; stroke-opacity: 0.55 }
.glitter { stroke: white; stroke-width: 2.6; stroke-opacity: 0.9 }
.shared .halo { stroke: var(--ink); stroke-opacity: 0.85 }
.shared .patch { stroke: var(--gold); stroke-opacity: 1 }

tspan { fill: color-mix(in oklab, var(--own), black 30%) }

text {
  fill: var(--ink);
  stroke: white;
  stroke-width: 5;
  stroke-linejoin: round;
  paint-order: stroke;
  font-size: 20px;
  font-weight: 700;
  text-anchor: middle;
}

/* A small stage needs larger names. */
@media (width < 60rem) {
  text { font-size: var(--largest); stroke-width: 7 }
}
