.player {
  display: grid;
  grid-template-columns: auto minmax(0, 1fr) auto;
  align-items: center;
  gap: 0.3rem 0.9rem;
  width: min(100%, 38rem);
  margin-inline: auto;
}

.play { min-width: 7.4rem; }

.track input {
  display: block;
  width: 100%;
  height: 1.75rem;
  min-height: 0;
  margin-block: -0.25rem;
}

ol { display: flex; margin: 0; padding: 0 8px; list-style: none; }

li {
  flex-basis: 0;
  margin: 0;
  color: var(--muted-foreground);
  font-size: 0.7rem;
  line-height: 1.2;
  text-align: center;
}

li + li { border-left: 1px solid #6b4a1e; }
.current { color: var(--gold); font-weight: 600; }
.caption { grid-column: 1 / -1; color: var(--muted-foreground); text-align: center; }

@media (width < 42rem) {
  .player { column-gap: 0.5rem; }
}

/* A caption may need two lines here, and the picture shouldn't jump when it does. */
@media (width < 72rem) {
  .caption { min-height: 2lh; font-size: 0.78rem; line-height: 1.25; }
}
