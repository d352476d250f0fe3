.easel {
  position: relative;
  width: min(100cqw / var(--room-across), 100cqh / var(--room-down));
  aspect-ratio: 1 / var(--tallness);
  user-select: none;
}

canvas {
  position: absolute;
  width: 100%;
  height: 100%;
  border-radius: 12px;
  box-shadow: 0 0 0 1px var(--border);
}

.cut-line {
  position: absolute;
  border: 1px dashed #4a2206;
  pointer-events: none;
}

.cut-line.on-dark { border-color: #d9c39a; }

canvas:has(+ .cut-line) { border-radius: 0; }
.round canvas:has(+ .cut-line), .round .cut-line { border-radius: 50%; }

.see-through canvas {
  background: repeating-conic-gradient(#f2efe9 0 25%, #dcd8d0 0 50%) 0 0 / 20px 20px;
}

p {
  position: absolute;
  inset: 0.5rem 0.5rem auto;
  margin: 0;
  padding: 0.5rem 0.75rem;
  border: 1px solid var(--gold);
  border-radius: 8px;
  background: var(--background);
  text-align: center;
  pointer-events: none;
}
