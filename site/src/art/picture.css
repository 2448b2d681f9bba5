.picture { display: block; width: 100%; aspect-ratio: 2 / 3 }
.rippled { filter: url(#ripples) }

/* Ripples leave a trace of something as large as the tower, but nothing of a swallow. */
.scattered { display: none }
