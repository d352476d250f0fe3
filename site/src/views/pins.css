.pins { position: absolute; inset: 0; container-type: inline-size; cursor: crosshair; }
.placed { position: absolute; }

button {
  position: absolute;
  min-width: 0;
  min-height: 0;
  padding: 0;
  translate: -50% -50%;
  border: 0;
  border-radius: 50%;
  box-shadow: 0 0 0 2px #2a1404, 0 2px 8px 1px rgb(30 10 0 / 0.6);
  cursor: grab;
  touch-action: none;
}

/* Each knob is easier to catch than it looks. */
button::after { content: ""; position: absolute; inset: -8px; border-radius: 50%; }
button:active { cursor: grabbing; }
button:focus-visible { outline: 3px solid white; outline-offset: 2px; }

.nest {
  width: 26px;
  height: 26px;
  background: #2a1404;
  color: var(--gold);
  box-shadow: 0 0 0 2px #fff8e6;
}

/* The stem is pale, to show on the dark backdrop, and has a dark edge for honey and paper. */
.lever {
  position: absolute;
  bottom: 0;
  left: -1.5px;
  width: 3px;
  height: 38px;
  background: #fff8e6;
  box-shadow: 0 0 0 1.5px #2a1404;
  transform-origin: bottom;
  pointer-events: none;
}

.lever button {
  left: 50%;
  width: 11px;
  height: 11px;
  background: #fff8e6;
  cursor: ew-resize;
  pointer-events: auto;
}
