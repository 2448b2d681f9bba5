@import "stet/look";

@palette { color: #c2452d; gray: warm }

:root {
  --font-heading: "Iowan Old Style", "Palatino Linotype", Palatino, Georgia, "Liberation Serif", serif;
  --radius: 10px;
  --ink: #1d2240;
  --paper: #fffaf0;
}

/* The light at each outing's time of day. */
.at-dawn {
  --sky-low: #ffe0b0; --sky-middle: #f8c9c0; --sky-high: #8fbdec;
  --sun: #fff6d8; --sun-place: translate(-2200px, -1050px); --cloud: #fff3ea;
  --haze: #dcb0b8; --window: #b08c9f; --belfry: #5c4260;
  --paving: #a3879a; --water: #58b0f0;
}

.game {
  position: relative;
  display: grid;
  grid-template: "stage" 1fr / 1fr;
  height: 100dvh;
  overflow: clip;
}

/* A gradient stops working inside `display: none`, so the shared drawings take up no room instead. */
.drawings { position: absolute; width: 0; height: 0 }
