.timeline { display: flex; flex-direction: column; gap: 4px; padding-block: 8px; }

header { display: flex; align-items: center; gap: 4px; }
header [aria-pressed="true"] { color: var(--sunlight); }
h2 { margin: 0 auto 0 0; font: 500 1.15rem var(--font-heading); }
p { margin: auto; max-width: 20rem; font-size: 0.875rem; text-align: center; }

canvas { flex: none; height: 120px; cursor: ew-resize; touch-action: pan-y; }
canvas[aria-disabled="true"] { cursor: default; }

.diary {
  flex: 1;
  min-height: 0;
  margin: 0;
  padding: 8px 0 0;
  overflow-y: auto;
  list-style: none;
  scrollbar-width: thin;
  mask-image: linear-gradient(transparent, black 16px);
}

.diary li { margin: 0; }
.diary small { margin-left: auto; color: var(--mist); font-variant-numeric: tabular-nums; }

.diary button {
  display: flex;
  align-items: center;
  gap: 8px;
  width: 100%;
  padding: 3px 8px;
  border-radius: 6px;
  color: inherit;
  font-size: 0.85rem;
}

.diary button:hover, .diary button[aria-current="true"] { background: var(--accent); }

.sunrise { color: var(--sunlight); }
.turn { color: var(--backward); }

.evidence button { box-shadow: inset 3px 0 var(--evidence); }
.pin { position: relative; flex: none; width: 8px; height: 8px; rotate: 45deg; background: var(--evidence); }
