/* The two columns stand on either side of the tower. */
.welcome {
  grid-area: stage;
  z-index: 1;
  display: grid;
  grid-template-columns: repeat(2, minmax(0, 27em));
  justify-content: center;
  align-items: end;
  align-self: start;
  gap: 7em;
  margin: 0;
  padding: 1em 1.5em;
  color: var(--ink);
  font-size: clamp(12px, min(1.1vw, 2dvh), 22px);
  pointer-events: none;
}

hgroup { display: block; text-align: right }
h1 { margin: 0 0 0.15em; font-size: 2.6em; line-height: 1.05; white-space: nowrap }
h2 { margin: 0; font-size: 1.45em; font-style: italic }
p { margin: 0; color: inherit; font-size: 1em; line-height: 1.35 }
.advice { font-weight: 700 }

@media (aspect-ratio < 1.1) {
  .welcome {
    grid-area: welcome;
    grid-template-columns: minmax(0, 34em);
    gap: 0.6em;
    padding: 1em 0 0;
    font-size: clamp(12px, 1.7dvh, 18px);
  }

  hgroup, section { text-align: center }
  h1 { font-size: 2.3em }
}

/* A phone on its side has little sky to write in. */
@media (height < 30rem) and (aspect-ratio >= 1.1) {
  .welcome { gap: 4em; align-items: start; padding: 0.4em 0.5em; font-size: 11px }
  h1 { font-size: 1.9em }
  p { line-height: 1.15 }
}

/* A small phone leaves out the outing's name, which its button gives too. */
@media (height < 44rem) and (aspect-ratio < 1.1) {
  .welcome { gap: 0.2em; padding-top: 0.4em; font-size: 11px }
  h1 { font-size: 1.9em }
  h2 { display: none }
  p { line-height: 1.2 }
}
