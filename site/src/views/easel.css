.easel {
  position: relative;
  width: min(100cqw, 100cqh);
  aspect-ratio: 1;
  user-select: none;
}

canvas {
  position: absolute;
  width: 100%;
  height: 100%;
  border-radius: 12px;
  box-shadow: 0 0 0 1px var(--border);
}
