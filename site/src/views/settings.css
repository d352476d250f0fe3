.outlines { display: grid; grid-template-columns: repeat(4, 1fr); gap: 4px; }

.outlines button {
  display: grid;
  justify-items: center;
  justify-content: center;
  gap: 2px;
  padding: 7px 0 4px;
  border-radius: 8px;
  color: var(--muted-foreground);
  font-size: 0.72rem;
}

.outlines svg { width: 30px; fill: #8a6128; }
.outlines button:hover { background: rgb(242 182 64 / 0.08); }
.outlines button[aria-pressed="true"] { background: rgb(242 182 64 / 0.15); color: var(--gold); }
.outlines button[aria-pressed="true"] svg { fill: var(--gold); }
