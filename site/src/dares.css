input, small { width: 100%; }
small { color: var(--dim); font-style: italic; text-align: center; }
