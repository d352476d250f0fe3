.pins { position: absolute; inset: 0; container-type: inline-size; cursor: crosshair; }
.placed { position: absolute; --dot: 1px; }

/* A label's comb can be small, so its knobs shrink a little, or they'd bury each other. */
.on-label .placed { --dot: clamp(0.65px, var(--comb-millimeter) / 2, 1px); }

.start-number {
  width: calc(24 * var(--dot));
  height: calc(24 * var(--dot));
  font-size: calc(0.8rem - 9 * (1px - var(--dot)));
}

button {
  position: absolute;
  min-width: 0;
  min-height: 0;
  padding: 0;
  translate: -50% -50%;
  border: 0;
  border-radius: 50%;
  box-shadow: 0 0 0 2px #2a1404, 0 2px 8px 1px rgb(30 10 0 / 0.6);
  cursor: grab;
  touch-action: none;
}

/* Each knob is easier to catch than it looks. */
button::after { content: ""; position: absolute; inset: calc(-8 * var(--dot)); border-radius: 50%; }
button:active { cursor: grabbing; }
button:focus-visible { outline: 3px solid white; outline-offset: 2px; }

.nest {
  width: calc(26 * var(--dot));
  height: calc(26 * var(--dot));
  background: #2a1404;
  color: var(--gold);
  box-shadow: 0 0 0 2px #fff8e6;
}

/* The stem is pale, to show on the dark backdrop, and has a dark edge for honey and paper. */
.lever {
  position: absolute;
  bottom: 0;
  left: -1.5px;
  width: 3px;
  height: calc(38 * var(--dot));
  background: #fff8e6;
  box-shadow: 0 0 0 1.5px #2a1404;
  transform-origin: bottom;
  pointer-events: none;
}

.lever button {
  left: 50%;
  width: calc(11 * var(--dot));
  height: calc(11 * var(--dot));
  background: #fff8e6;
  cursor: ew-resize;
  pointer-events: auto;
}
