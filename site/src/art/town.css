.sky-low { stop-color: var(--sky-low) }
.sky-middle { stop-color: var(--sky-middle) }
.sky-high { stop-color: var(--sky-high) }
.zenith { stop-color: color-mix(in oklab, var(--sky-high), #3558c0 35%) }
.sun { fill: var(--sun); transform: var(--sun-place) }
.clouds { fill: var(--cloud); fill-opacity: 0.65 }
.clouds.high { fill-opacity: 0.28 }
.hills { fill: color-mix(in oklab, var(--haze), var(--sky-middle) 55%) }

/* The houses fade into the haze, so that the swallow stands out against them. */
.wall, .roof { fill: color-mix(in oklab, var(--paint), var(--haze) 55%) }
.paint-0 { --paint: #ffe9c9 }
.paint-1 { --paint: #f0b294 }
.paint-2 { --paint: #d3d8cf }
.roof { --paint: #a8574b }
.window { fill: var(--window) }

.brick, .groove, .stone, .copper { fill: color-mix(in oklab, var(--paint), var(--haze) 22%) }
.brick { --paint: #d56a4a }
.groove { --paint: #b9533c }
.stone { --paint: #fff1dc }
.copper { --paint: #3f9f8e }
.opening { fill: var(--belfry) }
.shade { fill: #38204a; fill-opacity: 0.16 }
.dial { fill: #fff8e6; stroke: #e3ad45; stroke-width: 9 }
.hands { fill: none; stroke: #4c3446; stroke-width: 7; stroke-linecap: round; stroke-linejoin: round }
.gilt { fill: #e3ad45 }
