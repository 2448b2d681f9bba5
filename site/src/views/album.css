.album {
  --star: #d98a00;
  --page: #f3e9d6;
  width: min(76rem, 100vw - 1.5rem);
  max-width: none;
  max-height: calc(100dvh - 1.5rem);
  padding: 0;
  border: 0;
  background: var(--page);
  color: var(--ink);
}

.album[open] { display: flex; flex-direction: column; gap: 0 }
header, footer { flex: none; margin: 0; padding: 0.6rem 1.75rem }
header { display: flex; align-items: center; justify-content: space-between; flex-wrap: wrap; gap: 0.4rem 1rem }
footer { position: static; justify-content: end; border-top: 1px solid #1d224020; background: none }
h2 { font-size: 2rem; line-height: 1.1 }
.score { margin: 0; color: #9c5f00; font: 700 1.8rem var(--font-heading); white-space: nowrap }

.record {
  margin: 0 0 0 auto;
  padding: 0.2em 0.8em;
  border-radius: 1em;
  background: var(--gold);
  font-weight: 700;
  text-align: center;
  rotate: -3deg;
}

.sheet { --more-height: 1.5rem; margin: 0; overflow-y: auto; scroll-padding-bottom: var(--more-height) }

/* This sticks to the bottom while there's more below. Its own place, after the last row, is covered. */
.more {
  position: sticky;
  bottom: 0;
  display: flex;
  align-items: center;
  justify-content: center;
  gap: 0.4em;
  height: var(--more-height);
  margin: 0;
  background: var(--ink);
  color: var(--paper);
  font-size: 0.9rem;
  font-weight: 700;
}

.sheet::after {
  content: "";
  position: relative;
  display: block;
  height: calc(var(--more-height) + 1px);
  margin-top: calc(-1px - var(--more-height));
  background: var(--page);
}

.prints {
  /* The rows share what the header and the footer leave, and each has room for a long caption. */
  --row-height: calc((100dvh - 13rem) / var(--rows));
  --print-width: max(7.5rem, (var(--row-height) - 5.6rem) / 1.5);
  display: grid;
  grid-template-columns: repeat(var(--columns), minmax(0, 11.5rem));
  justify-content: center;
  gap: 0.7rem 1rem;
  margin: 0;
  padding: 0.6rem 1.75rem 0.2rem;
  list-style: none;
}

li { margin: 0; animation: develop 0.5s calc(var(--order) * 90ms) backwards }
@keyframes develop { from { opacity: 0; translate: 0 1rem } }
@media (prefers-reduced-motion: reduce) { li { animation: none } }

.print {
  display: block;
  width: min(100%, var(--print-width));
  margin-inline: auto;
  padding: 7px 7px 2px;
  border-radius: 2px;
  background: white;
  box-shadow: 0 2px 7px #4a352044;
  rotate: -1.2deg;
  cursor: zoom-in;
  transition: scale 0.15s;
}

.print:hover { scale: 1.04 }
li:nth-child(even) .print { rotate: 1deg }
li:nth-child(3n) .print { rotate: 1.8deg }
.best { box-shadow: 0 0 0 3px var(--gold), 0 3px 12px #b8770088 }
.credit { display: flex; justify-content: space-between; padding-block: 2px; font-size: 0.9rem }
.credit b { color: color-mix(in oklab, var(--own), black 30%) }
.caption { display: grid; margin: 0.6rem 0 0; line-height: 1.3; text-align: center }
.caption b { font: italic 700 1rem var(--font-heading) }
.caption small { color: #5a5468; font-size: 0.78rem }
.caption .miss { color: #9c3420; font-weight: 700 }

@media (width < 52rem) {
  header, footer, .prints { padding-inline: 1rem }
  h2, .score { font-size: 1.4rem }
  .prints { grid-template-columns: repeat(auto-fill, minmax(8rem, 1fr)) }
}

@media (width < 52rem) and (aspect-ratio < 1.1) {
  .print { width: 100% }
}

@media (height < 30rem) {
  header, footer { padding-block: 0.3rem }
  h2, .score { font-size: 1.4rem }
}
