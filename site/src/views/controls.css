.controls { display: grid; grid-template-columns: minmax(0, 2fr) minmax(0, 3fr); gap: 16px; }

.knobs { display: grid; align-content: space-around; }

.knob {
  display: grid;
  grid-template-columns: auto minmax(0, 1fr) auto;
  align-items: center;
  column-gap: 2px;
}

.knob label { grid-area: 1 / 1 / 2 / 4; justify-self: start; font-size: 0.85rem; }

.reading {
  grid-area: 1 / 1 / 2 / 4;
  justify-self: end;
  color: var(--handle);
  font-size: 0.85rem;
  font-variant-numeric: tabular-nums;
}
