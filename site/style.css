@import "stet/look";

@palette { color: #c2452d; gray: warm }

:root {
  --font-heading: "Iowan Old Style", "Palatino Linotype", Palatino, Georgia, "Liberation Serif", serif;
  --radius: 10px;
  --ink: #1d2240;
  --paper: #fffaf0;
  --gold: #ffd35c;
}

h1, h2 { font-family: var(--font-heading) }

/* Each tourist's color marks their coat, their viewfinder and their sweet spots. */
.pip { --own: #f0a000; --skin: #f3c39e }
.odile { --own: #d83a76; --skin: #f0cdb8 }
.kenji { --own: #0f9f80; --skin: #e4b589 }
.marisol { --own: #4a72f0; --skin: #a96c46 }

/* The light at each outing's time of day. */
.at-dawn {
  --sky-low: #ffe0b0; --sky-middle: #f8c9c0; --sky-high: #8fbdec;
  --sun: #fff6d8; --sun-place: translate(-2200px, -1050px); --cloud: #fff3ea;
  --haze: #dcb0b8; --window: #b08c9f; --belfry: #5c4260;
  --paving: #a3879a; --water: #58b0f0;
}

.at-morning {
  --sky-low: #fdf4dc; --sky-middle: #c5e6f2; --sky-high: #86c4f0;
  --sun: #fffbe6; --sun-place: translate(-3300px, -2000px); --cloud: #ffffff;
  --haze: #cfdde0; --window: #93a9ba; --belfry: #46506e;
  --paving: #b5a79c; --water: #3fa6e8;
}

.at-noon {
  --sky-low: #eef3ea; --sky-middle: #bfd8d6; --sky-high: #8db9cf;
  --sun: #ffffff; --sun-place: translate(1300px, -5400px); --cloud: #f6f9fa;
  --haze: #b7c8ca; --window: #82989f; --belfry: #3d4c5c;
  --paving: #86949e; --water: #3d9fc0;
}

.at-evening {
  --sky-low: #ffe08a; --sky-middle: #ffb070; --sky-high: #e394a8;
  --sun: #fff3c0; --sun-place: translate(2300px, -1050px); --cloud: #ffe6c4;
  --haze: #e09a78; --window: #a9665f; --belfry: #5e3448;
  --paving: #a5726c; --water: #b48ae0;
}

.at-dusk {
  --sky-low: #f7b08c; --sky-middle: #ae8cca; --sky-high: #7c88dc;
  --sun: #fff8e8; --sun-place: translate(3000px, -1800px) scale(0.55); --cloud: #cdb2e4;
  --haze: #5c58a4; --window: #ffdc94; --belfry: #ffcf70;
  --paving: #6f69a4; --water: #7fa8f8;
}

.game {
  position: relative;
  display: grid;
  --viewfinder: min(15vw, (100dvh - 6.5rem) / 4.2);
  grid-template:
    "odile stage kenji" minmax(0, 1fr)
    "pip stage marisol" minmax(0, 1fr)
    "bar bar bar" auto
    / var(--viewfinder) minmax(0, 1fr) var(--viewfinder);
  padding-inline: 12px;
  height: 100dvh;
  overflow: clip;
}

.game > .viewfinder { align-self: center }
.game > .pip { grid-area: pip }
.game > .odile { grid-area: odile }
.game > .kenji { grid-area: kenji }
.game > .marisol { grid-area: marisol }

/* A gradient stops working inside `display: none`, so the shared drawings take up no room instead. */
.drawings { position: absolute; width: 0; height: 0 }

/* In an upright window, the viewfinders go in a row under the stage. */
@media (aspect-ratio < 1.1) {
  .game {
    grid-template:
      "welcome welcome welcome welcome" auto
      "stage stage stage stage" minmax(0, 1fr)
      "pip odile kenji marisol" auto
      "bar bar bar bar" auto;
    grid-template-columns: repeat(4, minmax(0, 1fr));
    column-gap: 8px;
  }

  .game > .viewfinder { justify-self: center; width: min(100%, 12dvh); margin-bottom: 10px }
}
