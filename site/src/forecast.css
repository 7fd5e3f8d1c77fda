p { margin: 0; }
section { font-variant-numeric: lining-nums tabular-nums; }

#score { color: var(--dim); line-height: 1; }
#score strong { color: var(--chalk); font-size: 2.8rem; font-weight: 400; }

#to-beat { color: var(--candle); line-height: 1; }

section.holds { border-color: var(--candle); box-shadow: 0 0 22px #f6c56630; }
section.holds #score strong, section.holds h2 span { color: var(--candle); }

ul { display: grid; gap: 0.3rem; margin: 0; padding: 0; }

li {
  display: grid;
  grid-template-columns: 2.6rem 1fr auto;
  align-items: center;
  column-gap: 0.5rem;
  margin: 0;
}

li.needle { --skin: rgb(95 220 235); }
li.grub { --skin: rgb(170 220 85); }
li.lummox { --skin: rgb(245 120 165); }

canvas { grid-row: span 2; width: 100%; border-radius: 50%; }
small { color: var(--dim); }

.arrival { color: var(--candle); }
.early .arrival { color: var(--alarm); }

.track { grid-column: span 2; align-self: start; border-radius: 3px; background: #0007; }
.track div { height: 6px; border-radius: 3px; background: var(--skin); }

.scale {
  display: flex;
  justify-content: space-between;
  margin: -0.6rem 0 0 3.1rem;
  color: var(--dim);
  font-size: 0.8rem;
  font-style: italic;
}
