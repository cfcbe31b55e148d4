.report {
  grid-column: 1 / -1;
  display: flex;
  align-items: center;
  gap: 8px 16px;
  min-height: 4.6rem;
  padding-block: 4px;
}

/* The page scrolls by whole pixels. This margin rounds that up, so that no sliver is left hidden. */
.report p { flex: 1; margin: 0; scroll-margin-block: 0.49px; }
.report strong { display: block; font: 500 1.25rem / 1.25 var(--font-heading); }
.report span { display: block; color: var(--mist); font-size: 0.875rem; line-height: 1.3; }

.report button { min-height: 2.6rem; }
.next { min-width: 10rem; font-weight: 600; }

.tone-good {
  border-color: var(--sunlight);
  background: linear-gradient(100deg, #4a3820, var(--panel) 70%);
}

.tone-good strong { color: var(--sunlight); }
.tone-bad { border-color: #8a4a3c; }
.tone-bad strong { color: #ffa483; }

/* The bar keeps its height whatever it says, so that a slider below it doesn't move under a finger. */
@media (width < 68rem) {
  .report { min-height: 5.6rem; }
}

@media (width < 46rem) {
  .report { flex-direction: column; align-items: stretch; min-height: 9.8rem; padding-block: 10px; }
  .report p { flex: none; margin-bottom: auto; }
  .report .row { --gap: 6px; flex-wrap: nowrap; }
  .report button { padding-inline: 10px; }
  .next { flex: 1; min-width: 0; padding-block: 0; line-height: 1.1; white-space: normal; }
}

@media (width < 25rem) {
  .report { min-height: 10.7rem; }
}
