path, circle { fill: none; stroke-linecap: round; stroke-linejoin: round }

.spots { opacity: 0; transition: opacity 0.3s }
.spots.afterward { opacity: 0.25 }
.spots.next { opacity: 1 }

/* While she warms up, each patch lights as she finds it. */
.spots.on-show { opacity: 0.16 }
.spots.found { opacity: 0.9 }
.on-show:not(.found) text { opacity: 0 }

.halo { stroke: white; stroke-width: 19; stroke-opacity: 0.55 }
.patch { stroke: var(--own); stroke-width: 14; stroke-opacity: 0.55 }
.glitter { stroke: white; stroke-width: 2.6; stroke-opacity: 0.9 }

text {
  fill: color-mix(in oklab, var(--own), black 30%);
  stroke: white;
  stroke-width: 4;
  stroke-linejoin: round;
  paint-order: stroke;
  font-size: 17px;
  font-weight: 700;
  text-anchor: middle;
}

.direct { stroke: #c81e1e; stroke-width: 2; stroke-dasharray: 1 7; stroke-opacity: 0.85 }
.reflected { stroke: white; stroke-width: 2; stroke-opacity: 0.75 }
.closing { stroke: var(--own); stroke-width: 5 }
