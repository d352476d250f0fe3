.slider {
  display: grid;
  grid-template-columns: var(--slider-columns, 4.5rem minmax(0, 1fr) 3.6rem);
  align-items: center;
  gap: 0.4rem;
  font-weight: 400;
}

.slider input {
  grid-column: auto;
  height: 1.75rem;
  min-height: 0;
  margin-block: -0.125rem;
  width: 100%;
  min-width: 0;
}

.reading {
  color: var(--muted-foreground);
  font-variant-numeric: tabular-nums;
  text-align: right;
  white-space: nowrap;
}
