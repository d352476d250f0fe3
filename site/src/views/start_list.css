.starts { display: grid; gap: 0.35rem; margin: 0; padding: 0; outline: none; }

li {
  --slider-columns: minmax(0, 1fr) 2rem;
  display: grid;
  grid-template-columns: auto minmax(0, 1fr) auto auto;
  align-items: center;
  gap: 0.1rem 0.35rem;
}

select {
  height: 1.75rem;
  min-height: 0;
  padding-block: 0;
  padding-left: 0.45rem;
  font-size: 0.78rem;
}

small { grid-column: 1 / -1; }
.warning { color: var(--gold); }
