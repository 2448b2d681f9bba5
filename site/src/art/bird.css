.feathers { fill: #16204d }
.spine { stroke: #16204d; stroke-width: 0.8 }
.belly { fill: #fff3df }
.throat { fill: #e0532f }
