@import "stet/look";

@palette { color: #ffc45e; gray: cool }

:root {
  --font-heading: "Iowan Old Style", "Palatino Linotype", Palatino, Georgia, "Liberation Serif", serif;
  --radius: 10px;
  --panel: light-dark(white, #151932);
  --edge: #282e52;
  --mist: light-dark(#4a5278, #aab4dc);
  --sunlight: #ffd37a;
  --backward: #ff7ab2;
  --handle: #7fe3d4;
  --evidence: #c8f56a;
}

/* The page is always dark on a screen. The light colors are for the letter, and for printing. */
:root, .dark {
  --background: light-dark(white, #0b0d1d);
  --accent: light-dark(#eef0fa, #262c52);
  --muted: light-dark(#eef0fa, #262c52);
  --secondary: light-dark(#eef0fa, #262c52);
  --card: var(--panel);
  --popover: var(--panel);
  --border: var(--edge);
  --muted-foreground: var(--mist);
}

.workshop {
  display: grid;
  grid-template: "header header" auto "orders main" 1fr / 17.5rem minmax(0, 1fr);
  gap: 10px 14px;
  box-sizing: border-box;
  max-width: 110rem;
  height: clamp(39rem, 100dvh, 62rem);
  margin: auto;
  padding: 10px 16px 16px;
}

.workshop > header { grid-area: header; display: flex; align-items: center; gap: 8px; }

h1 { margin: 0; font-size: 1.75rem; font-weight: 500; }
h1 em { color: var(--sunlight); }

.premise { margin: 6px 0 0 16px; color: var(--mist); font-size: 0.9rem; }

.purse {
  display: flex;
  align-items: center;
  gap: 6px;
  margin: 0 8px 0 auto;
  color: var(--sunlight);
  font-size: 0.9rem;
}

main {
  grid-area: main;
  display: grid;
  grid-template: minmax(0, 1fr) auto clamp(15rem, 35dvh, 19rem) / repeat(2, minmax(0, 1fr));
  gap: 10px;
}

.panel, .picture { border: 1px solid var(--edge); border-radius: 14px; }
.panel { padding: 12px 14px; background: var(--panel); }

canvas { display: block; width: 100%; user-select: none; }

.picture { position: relative; margin: 0; overflow: hidden; }
.picture canvas { position: absolute; height: 100%; }

.picture figcaption {
  position: absolute;
  inset: 10px 14px auto;
  display: flex;
  justify-content: space-between;
  margin: 0;
  color: white;
  font-size: 0.8rem;
  font-variant-numeric: tabular-nums;
  pointer-events: none;
}

#orbit { cursor: crosshair; touch-action: pan-y; }

/* It hangs below the captions. The sky's sun decides its side and its width. */
.spyglass { position: absolute; top: calc(14px + 1.2rem); left: 0; }
.spyglass.in-west { left: auto; right: 0; }

#spyglass {
  position: static;
  height: auto;
  aspect-ratio: 1;
  border-radius: 50%;
  box-shadow: 0 0 0 3px #c9a15a, 0 0 0 4px #151932;
}

.spyglass p {
  position: relative;
  width: fit-content;
  margin: 1px auto 0;
  padding: 1px 4px;
  border-radius: 5px;
  background: #c9a15a;
  color: #151932;
  font-size: 11px;
  font-weight: 600;
  line-height: 1.25;
  text-align: center;
}

.tip {
  margin: 0;
  color: var(--handle);
  font-size: 0.8rem;
  line-height: 1.3;
  text-align: center;
  pointer-events: none;
}

.picture .tip { position: absolute; inset: auto 0 8px; }

@media (width < 68rem) {
  .workshop { grid-template: "header" "orders" "main" / minmax(0, 1fr); height: auto; }
  .premise { display: none; }
  main { grid-template-rows: 19rem auto 18rem; }
}

@media (width < 46rem) {
  .workshop { padding-inline: 10px; }
  .workshop > header { flex-wrap: wrap; gap: 0 4px; }
  h1 { width: 100%; }
  .purse { margin: 0 auto 0 0; }
  main { grid-template: 16rem 15rem auto auto 19rem / minmax(0, 1fr); }
}
