.pins {
  position: absolute;
  inset: 0;
  container-type: inline-size;
  isolation: isolate;
  cursor: crosshair;
}

.placed { position: absolute; --dot: 1px; }

/* A label's comb can be small, so its knobs shrink a little, or they'd bury each other. */
.on-label .placed { --dot: clamp(0.65px, var(--comb-millimeter) / 2, 1px); }

.start-number {
  --size: calc(24 * var(--dot));
  width: var(--size);
  height: var(--size);
  font-size: calc(0.8rem - 9 * (1px - var(--dot)));
}

button {
  position: absolute;
  width: var(--size);
  height: var(--size);
  min-width: 0;
  min-height: 0;
  margin: calc(var(--size) / -2);
  padding: 0;
  border: 0;
  border-radius: 50%;
  box-shadow: 0 0 0 2px #2a1404, 0 2px 8px 1px rgb(30 10 0 / 0.6);
  cursor: grab;
  touch-action: none;
}

/* A knob's face includes its ring. It can be caught from further out too, but that margin lies
   under every face, as long as no knob or parent of one has a transform or a z-index. */
button::before, button::after { content: ""; position: absolute; border-radius: 50%; }
button::before { inset: -2px; }
button::after { inset: calc(-8 * var(--dot)); z-index: -1; }
button:active { cursor: grabbing; }
button:focus-visible { outline: 3px solid white; outline-offset: 2px; }

.nest {
  --size: calc(26 * var(--dot));
  background: #2a1404;
  color: var(--gold);
  box-shadow: 0 0 0 2px #fff8e6;
}

/* The stem is pale, to show on the dark backdrop, and has a dark edge for honey and paper. */
.stem {
  position: absolute;
  bottom: 0;
  left: -1.5px;
  width: 3px;
  height: var(--stem);
  background: #fff8e6;
  box-shadow: 0 0 0 1.5px #2a1404;
  rotate: var(--tilt);
  transform-origin: bottom;
  pointer-events: none;
}

.lever { --stem: calc(38 * var(--dot)); }

.lever button {
  --size: calc(11 * var(--dot));
  left: calc(var(--stem) * sin(var(--tilt)));
  top: calc(var(--stem) * -1 * cos(var(--tilt)));
  background: #fff8e6;
  cursor: ew-resize;
}

/* Chromium draws a finger in from further away if the margin is turned, though it's round. */
.lever button::after { rotate: var(--tilt); }
