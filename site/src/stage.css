.stage {
  position: relative;
  aspect-ratio: 4 / 3;
  border-radius: 6px;
  box-shadow: 0 12px 50px #000a;
  cursor: crosshair;
  touch-action: none;
  user-select: none;
}

canvas {
  position: absolute;
  inset: 0;
  width: 100%;
  height: 100%;
  border-radius: inherit;
}
