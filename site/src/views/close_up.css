.close-up {
  --star: #d98a00;
  --tall: min(38rem, 100dvh - 6rem);
  width: fit-content;
  max-width: calc(100vw - 1.5rem);
  max-height: calc(100dvh - 1.5rem);
  padding: 1.5rem;
  background: #f3e9d6;
  color: var(--ink);
}

.close-up[open] {
  display: grid;
  grid-template:
    "print verdict"
    "print why"
    "print wider"
    "print facts"
    "print choices"
    / minmax(0, calc(var(--tall) * 0.63)) minmax(0, max(19rem, var(--tall) - 13rem));
  align-content: space-between;
  gap: 0.5rem 1.75rem;
}

.enlargement {
  grid-area: print;
  align-self: center;
  margin: 0;
  padding: 10px 10px 46px;
  background: white;
  box-shadow: 0 3px 12px #4a352055;
}

/* The buttons go on the print's border, where they can't cover the bird. */
.enlargement :global(.zoomable-buttons) { inset: auto 0 -39px auto }

h2 { grid-area: verdict; margin: 0; font-size: 1.5rem; font-style: italic }
h2 :global(.stars) { font-style: normal }
p { margin: 0 }
.why { grid-area: why; color: inherit }
.miss { color: #9c3420; white-space: nowrap }
.facts { grid-area: facts; color: #5a5468; font-size: 0.8rem }
.choices { grid-area: choices; align-self: end; justify-content: end; margin: 0 }

.wider { grid-area: wider; justify-self: center; width: min(100%, var(--tall) - 13rem); margin: 0; border-radius: 6px }
.veil { fill: var(--ink); fill-rule: evenodd; opacity: 0.28 }
.frame, .mark { fill: none; stroke: white; stroke-width: 2; vector-effect: non-scaling-stroke }
.mark { stroke: var(--gold); stroke-width: 2.5 }

/* A phone on its side has the words in a column of their own. */
@media (height < 32rem) and (aspect-ratio >= 1.1) {
  .close-up { padding: 0.75rem }

  .close-up[open] {
    grid-template:
      "print wider verdict" auto
      "print wider why" auto
      "print wider facts" 1fr
      "print choices choices" auto
      / minmax(0, calc((100dvh - 5rem) / 1.5)) minmax(0, calc(100dvh - 6.5rem)) minmax(12rem, 16rem);
    column-gap: 1rem;
  }

  h2 { font-size: 1.25rem }
  .wider { width: 100% }
}

/* In an upright window, the print takes the height that the rest leaves. */
@media (aspect-ratio < 1.1) {
  .close-up { --small: clamp(7rem, 21dvh, 18rem); padding: 0.75rem }

  .close-up[open] {
    grid-template:
      "print print"
      "verdict verdict"
      "why why"
      "wider facts"
      "choices choices"
      / var(--small) minmax(0, 14rem);
    column-gap: 0.75rem;
  }

  .enlargement { justify-self: center; width: clamp(9rem, (100dvh - var(--small) - 15rem) / 1.5, 100%) }
  h2 { font-size: 1.25rem }
  .wider { width: 100% }
}
