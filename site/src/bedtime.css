button { height: 2.9rem; font-size: 1.1rem; }

.clock {
  grid-area: stage;
  z-index: 1;
  place-self: start center;
  width: 8.5rem;
  margin: -0.6rem 0 0;
  border: 1px solid var(--edge);
  border-radius: 2rem;
  background: var(--slate);
  font-size: 1.4rem;
  font-variant-numeric: lining-nums tabular-nums;
  text-align: center;
}

.verdict h3 { margin: 0; color: var(--alarm); font-size: 1.7rem; font-style: italic; font-weight: 400; }
.verdict.won h3 { color: var(--candle); }
.verdict p { margin: 0; }
