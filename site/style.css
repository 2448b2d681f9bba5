@import "stet/look";

@palette { color: #c2452d; gray: warm }

:root {
  --font-heading: "Iowan Old Style", "Palatino Linotype", Palatino, Georgia, "Liberation Serif", serif;
  --radius: 10px;
  --ink: #1d2240;
  --paper: #fffaf0;
  --gold: #ffd35c;
}

/* Each tourist's color marks their coat, their viewfinder and their sweet spots. */
.pip { --own: #f0a000; --skin: #f3c39e }
.odile { --own: #d83a76; --skin: #f0cdb8 }
.kenji { --own: #0f9f80; --skin: #e4b589 }
.marisol { --own: #4a72f0; --skin: #a96c46 }

/* The light at each outing's time of day. */
.at-dawn {
  --sky-low: #ffe0b0; --sky-middle: #f8c9c0; --sky-high: #8fbdec;
  --sun: #fff6d8; --sun-place: translate(-2200px, -1050px); --cloud: #fff3ea;
  --haze: #dcb0b8; --window: #b08c9f; --belfry: #5c4260;
  --paving: #a3879a; --water: #58b0f0;
}

.game {
  position: relative;
  display: grid;
  --viewfinder: min(15vw, (100dvh - 7.5rem) / 4.1);
  grid-template:
    "odile stage kenji" minmax(0, 1fr)
    "pip stage marisol" minmax(0, 1fr)
    / var(--viewfinder) minmax(0, 1fr) var(--viewfinder);
  padding-inline: 12px;
  height: 100dvh;
  overflow: clip;
}

.game > .viewfinder { align-self: center }
.game > .pip { grid-area: pip }
.game > .odile { grid-area: odile }
.game > .kenji { grid-area: kenji }
.game > .marisol { grid-area: marisol }

/* A gradient stops working inside `display: none`, so the shared drawings take up no room instead. */
.drawings { position: absolute; width: 0; height: 0 }
