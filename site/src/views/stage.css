/* The drawing keeps its shape, and its scenery spills out to fill the rest of the window. */
.stage {
  grid-area: stage;
  container-type: size;
  display: grid;
  place-items: center;
}

svg {
  grid-area: 1 / 1;
  width: min(100cqw, 100cqh * 1200 / 820);
  overflow: visible;
}

.action { will-change: opacity; touch-action: none; cursor: crosshair; user-select: none }
.rippled { filter: url(#broad-ripples) }

@media (aspect-ratio < 1.1) {
  .stage { margin-inline: -12px }
}
