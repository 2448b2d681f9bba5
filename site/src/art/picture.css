.picture { display: block; width: 100%; aspect-ratio: 2 / 3 }
.rippled { filter: url(#ripples) }
