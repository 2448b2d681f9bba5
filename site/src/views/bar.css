.bar {
  grid-area: bar;
  z-index: 1;
  display: flex;
  align-items: center;
  justify-content: center;
  gap: 8px 20px;
  min-height: 76px;
  margin-inline: -12px;
  padding: 8px 16px;
  background: var(--ink);
  color: var(--paper);
}

.outings { display: flex; gap: 8px; min-width: 0 }

.outing {
  display: grid;
  flex: 0 1 8.2rem;
  gap: 0;
  width: 8.2rem;
  min-width: 0;
  padding: 7px 4px;
  border-radius: 8px;
  background: linear-gradient(var(--sky-high), var(--sky-middle) 55%, var(--sky-low));
  color: var(--ink);
  text-align: center;
  justify-content: stretch;
}

.outing small { color: inherit }
.outing:hover { filter: brightness(1.08) }
.outing[aria-pressed="true"] { box-shadow: 0 0 0 2px var(--ink), 0 0 0 4px var(--paper) }

.start { flex: none; height: 3.2rem; padding-inline: 1.8rem; font-size: 1.15rem }
.last-album { flex: none; height: 2.5rem; padding-inline: 0.8rem; border-radius: 8px; background: #ffffff1c; color: inherit; white-space: nowrap }

.film { display: flex; gap: 4px; min-width: 0; margin: 0; padding: 0; list-style: none }

.film li {
  display: grid;
  flex: 0 1 4.2rem;
  grid-template-rows: 1fr 1fr;
  place-items: center;
  width: 4.2rem;
  min-width: 0;
  height: 3.1rem;
  margin: 0;
  border-top: 3px solid var(--own);
  border-radius: 5px;
  background: #ffffff14;
  font-size: 0.8rem;
  transition: background 0.2s;
}

.film .next { background: color-mix(in oklab, var(--own), var(--ink) 35%) }
.total { margin: 0; color: var(--gold); font-size: 1.2rem; font-weight: 700; white-space: nowrap }

.tools { display: flex; gap: 8px }

.tool { display: grid; flex: none; place-content: center; width: 2.5rem; height: 2.5rem; border-radius: 50%; background: #ffffff1c; color: inherit }
.tool:hover, .last-album:hover { background: #ffffff38 }

@media (width < 60rem) and (aspect-ratio < 1.1) {
  .bar { flex-wrap: wrap; column-gap: 10px; min-height: 7.4rem; padding-inline: 10px }
  .outings, .film { flex: 0 0 100%; justify-content: center }
}

@media (width < 60rem) {
  .outings { gap: 6px }
  .outing { padding: 4px 1px; font-size: 0.72rem; line-height: 1.2 }
  .outing small { font-size: 0.68rem }
  .start { height: 2.6rem; padding-inline: 1.2rem }
  .film { gap: 2px }
  .film li { height: 2.4rem; font-size: 0.62rem }
  .film b { max-width: 100%; overflow: hidden; font-size: 0.9em; font-weight: 400; letter-spacing: -0.03em }
}

@media (height < 30rem) {
  .bar { min-height: 50px; padding-block: 4px; gap: 10px }
}
