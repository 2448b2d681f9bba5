/* The water is only a tint, so a test that asks what's under the pointer looks through it. */
.water { fill: var(--water); fill-opacity: 0.16; pointer-events: none }
.wet-edge { fill: none; stroke: color-mix(in oklab, var(--paving), #2a2140 30%); stroke-linejoin: round }
.paving { fill: var(--paving); fill-rule: evenodd }
.stones { fill: color-mix(in oklab, var(--paving), #2a2140 9%) }
