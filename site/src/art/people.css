.leg, .torso, .arm, .ribbon, .eye { fill: none; stroke-linecap: round; stroke-linejoin: round }
.leg { stroke: #3a3c64; stroke-width: 14 }
.leg.far { stroke: #282a4a }
.torso { stroke: var(--own); stroke-width: 27 }
.arm { stroke: color-mix(in oklab, var(--own), black 18%); stroke-width: 10 }
.pip .torso { stroke-width: 21 }
.pip .leg { stroke-width: 11 }
.shadow { fill: #1d2240; fill-opacity: 0.2 }

.skin { fill: var(--skin) }
.blush { fill: #e8605a; fill-opacity: 0.35 }
.eye { stroke: #2b2030; stroke-width: 1.2 }
.hair { fill: #2b2030 }
.ginger { fill: #b5532a }
.silver { fill: #e9e6ee }
.hat { fill: #d9482f }
.straw { fill: #f3d893 }
.ribbon { stroke: var(--own); stroke-width: 3.5 }

.case { fill: var(--ink) }
.lens { fill: #d5d9e8; stroke: var(--ink); stroke-width: 1.6 }
