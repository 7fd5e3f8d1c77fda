.stage {
  position: relative;
  grid-area: stage;
  aspect-ratio: 4 / 3;
  border-radius: 6px;
  box-shadow: 0 12px 50px #000a;
  touch-action: none;
  user-select: none;
}

.lit { cursor: crosshair; }

canvas {
  position: absolute;
  inset: 0;
  width: 100%;
  height: 100%;
  border-radius: inherit;

  /* The clock stands out above the room, and has to be scrolled into view with it. */
  scroll-margin-top: 0.75rem;
}
