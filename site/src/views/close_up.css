.close-up {
  --star: #d98a00;
  --tall: min(38rem, 100dvh - 6rem);
  width: fit-content;
  max-width: calc(100vw - 1.5rem);
  max-height: calc(100dvh - 1.5rem);
  padding: 1.5rem;
  background: #f3e9d6;
  color: var(--ink);
}

.close-up[open] { display: flex; flex-flow: row wrap; justify-content: center; gap: 1.75rem }

.enlargement {
  align-self: center;
  width: min(100vw - 5rem, max(11rem, var(--tall) * 0.63));
  margin: 0;
  padding: 10px 10px 46px;
  background: white;
  box-shadow: 0 3px 12px #4a352055;
}

/* The buttons go on the print's border, where they can't cover the bird. */
.enlargement :global(.zoomable-buttons) { inset: auto 0 -39px auto }

.notes { display: grid; align-content: space-between; gap: 0.5rem; width: min(100vw - 5rem, max(17rem, var(--tall) - 13rem)); margin: 0 }
h2 { margin: 0; font-size: 1.5rem; font-style: italic }
h2 :global(.stars) { font-style: normal }
p { margin: 0 }
.miss { color: #9c3420; white-space: nowrap }
.facts { color: #5a5468; font-size: 0.8rem }
.row { justify-content: end }

.wider { width: 100%; border-radius: 6px }
.veil { fill: var(--ink); fill-rule: evenodd; opacity: 0.28 }
.frame, .mark { fill: none; stroke: white; stroke-width: 2; vector-effect: non-scaling-stroke }
.mark { stroke: var(--gold); stroke-width: 2.5 }
