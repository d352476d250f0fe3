.census {
  display: grid;
  grid-template-columns: repeat(4, auto);
  justify-content: space-between;
  margin: 0;
}

.census > div { display: flex; flex-direction: column-reverse; }
dt { color: var(--muted-foreground); font-size: 0.68rem; font-weight: 400; white-space: nowrap; }

dd {
  display: flex;
  align-items: center;
  gap: 4px;
  margin: 0;
  font-size: 1.1rem;
  font-variant-numeric: tabular-nums;
}

svg { width: 18px; flex: none; stroke: #fff8e6; stroke-width: 0.12; stroke-linejoin: round; }
