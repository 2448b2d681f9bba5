.comparison {
  --star: #d98a00;

  /* A pair's four pictures go in one row, or in two in an upright window. */
  --columns: var(--tourists);
  --rows: 1;
  --print-width: min(
    17rem,
    (100vw - 2.5rem) / var(--columns) / 2 - 1.25rem,
    ((100dvh - 6.5rem) / var(--rows) - 6rem) / 1.5
  );

  width: fit-content;
  max-width: calc(100vw - 1.5rem);
  max-height: calc(100dvh - 1.5rem);
  padding: 0.75rem 1rem;
  background: #f3e9d6;
  color: var(--ink);
}

.comparison[open] { display: flex; flex-direction: column; gap: 0.5rem }

.tourists { display: grid; grid-template-columns: repeat(var(--columns), auto); justify-content: center; gap: 0.5rem 1.5rem; margin: 0; overflow-y: auto }
.both { display: grid; grid-template-columns: repeat(2, max(8.5rem, var(--print-width))); gap: 0.25rem 0.75rem; padding-inline: 3px }
h2 { grid-column: span 2; margin: 0; color: color-mix(in oklab, var(--own), black 30%); font-size: 1.2rem; line-height: 1.2; text-align: center }

.take { margin: 0 }
.mount { width: max(4rem, var(--print-width)); margin-inline: auto; padding: 5px; background: white; box-shadow: 0 1px 3px #4a352044 }
.best { box-shadow: 0 0 0 3px var(--gold) }

figcaption { display: grid; margin-top: 0.35rem; color: inherit; font-size: 0.85rem; line-height: 1.3; text-align: center }
i { font-family: var(--font-heading) }
.miss { color: #9c3420; font-weight: 700 }

footer { position: static; flex: none; justify-content: center; margin: 0; padding: 0; border: 0; background: none }

@media (aspect-ratio < 1.1) {
  .comparison { --columns: 1; --rows: var(--tourists) }
}
