.groove {
  height: 1.1rem;
  border-radius: 4px;
  background: #0006;
  overflow: hidden;
}

.stub {
  height: 100%;
  border-radius: 4px 12px 5px 4px / 4px 16px 5px 4px;
  background: linear-gradient(#fff, var(--chalk) 45%, #b4ae9f);
}

/* The four tools share one row, and the three other buttons the next. */
.buttons { display: grid; grid-template-columns: repeat(12, 1fr); gap: 0.4rem; }
.buttons button { grid-column: span 4; padding-inline: 0; }
.buttons .tool { grid-column: span 3; }

.tool {
  flex-direction: column;
  gap: 0.15rem;
  height: auto;
  padding-block: 0.5rem 0.35rem;
  border: 1px solid var(--edge);
  background: #ffffff08;
}

.tool[aria-pressed="true"] { border-color: var(--chalk); background: var(--chalk); color: var(--slate); }
