.jobs { display: grid; grid-template-columns: repeat(4, minmax(0, 1fr)); gap: 0.4rem; }

select { grid-column: span 2; width: 100%; }

form { display: flex; flex-direction: row; grid-column: span 4; gap: 0.4rem; }
label { display: flex; flex: 1; align-items: center; gap: 0.6rem; min-width: 0; color: var(--dim); font-weight: 400; white-space: nowrap; }
input { width: 100%; min-width: 0; }
