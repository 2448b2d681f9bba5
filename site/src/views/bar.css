.bar {
  grid-area: bar;
  z-index: 1;
  display: flex;
  align-items: center;
  justify-content: center;
  gap: 8px 20px;
  min-height: 76px;
  margin-inline: -12px;
  padding: 8px 16px;
  background: var(--ink);
  color: var(--paper);
}

.outings { display: flex; gap: 8px; min-width: 0 }

.outing {
  display: grid;
  flex: 0 1 8.2rem;
  gap: 0;
  width: 8.2rem;
  min-width: 0;
  padding: 7px 4px;
  border-radius: 8px;
  background: linear-gradient(var(--sky-high), var(--sky-middle) 55%, var(--sky-low));
  color: var(--ink);
  text-align: center;
  justify-content: stretch;
}

.outing small { color: inherit }
.outing:hover { filter: brightness(1.08) }
.outing[aria-pressed="true"] { box-shadow: 0 0 0 2px var(--ink), 0 0 0 4px var(--paper) }
