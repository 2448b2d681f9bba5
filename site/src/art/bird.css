.feathers { fill: #16204d }
.spine { stroke: #16204d; stroke-width: 0.8 }
.belly { fill: #fff3df }
.throat { fill: #e0532f }

.bird-outline { opacity: 0.8 }
.rim { fill: none; stroke: var(--ink); stroke-width: 4.5; stroke-dasharray: 3 2.5; stroke-linejoin: round }
.inside { fill: white; stroke: white; stroke-width: 0.6 }
