.viewfinder { z-index: 1; margin: 0; min-width: 0; container-type: inline-size; pointer-events: none }

.body {
  position: relative;
  padding: 0 5cqw;
  border-top: 4px solid var(--own);
  border-radius: 8cqw;
  background: var(--ink);
  color: var(--paper);
  font-size: max(10px, 8.2cqw);
  box-shadow: 0 6px 18px #1d224055;
}

p { margin: 0; line-height: 1.85; white-space: nowrap }
.owner { display: flex; justify-content: space-between }
.owner b { color: color-mix(in oklab, var(--own), white 45%) }
.owner span { opacity: 0.75 }
.screen { position: relative; overflow: hidden; border-radius: 3cqw }
.verdict { text-align: center }
.perfect .body { box-shadow: 0 0 0 3px var(--gold), 0 0 26px 6px var(--gold) }
.perfect .verdict { color: var(--gold) }
.next:not(.perfect) .body { box-shadow: 0 0 0 3px var(--own), 0 6px 18px #1d224055 }

.flash { position: absolute; inset: 0; background: white; animation: fade 0.45s ease-out both }
@keyframes fade { from { opacity: 0.9 } to { opacity: 0 } }
@media (prefers-reduced-motion: reduce) { .flash { visibility: hidden } }

/* A small viewfinder has room for only a name above, and needs two lines for a verdict. */
@container (width < 120px) {
  .owner { justify-content: center; line-height: 1.5 }
  .owner span { display: none }
  .verdict { display: grid; place-content: center; height: 2.4em; line-height: 1; white-space: normal }
}
