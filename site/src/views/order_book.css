aside {
  grid-area: orders;
  display: flex;
  flex-direction: column;
  gap: 10px;
  min-height: 0;
  overflow-y: auto;
  scrollbar-width: thin;
}

aside :global([role="tablist"]) {
  flex: none;
  display: flex;
  flex-direction: column;
  gap: 2px;
  margin: 0;
  padding: 0;
  border: 0;
  box-shadow: none;
}

aside :global([role="tabpanel"]) { margin: 0; padding: 0; }

aside :global([role="tab"]) {
  display: flex;
  align-items: center;
  gap: 9px;
  min-height: 2.2rem;
  margin: 0;
  padding: 0 10px;
  border: 0;
  border-radius: 9px;
  box-shadow: none;
  outline-offset: -2px;
  white-space: nowrap;
}

aside :global([role="tab"][aria-selected="true"]) { background: var(--accent); color: white; }

.fee { display: flex; align-items: center; gap: 4px; margin-left: auto; font-size: 0.8rem; }
.paid { color: var(--sunlight); }

.letter {
  --muted-foreground: #84491f;
  padding: 16px 18px;
  border-radius: 14px;
  background: linear-gradient(#f8eed8, #eedfc0);
  color: #33281c;
}

.letter h2 {
  margin: 0 0 4px;
  color: #84491f;
  font: 700 0.7rem var(--font-sans);
  letter-spacing: 0.09em;
  text-transform: uppercase;
}

.letter p { margin: 0; font-size: 0.9rem; line-height: 1.4; }
.letter .words { margin-bottom: 16px; font: italic 1.25rem / 1.3 var(--font-heading); }
.letter details { margin: 12px 0 0; padding: 0; border: 0; border-top: 1px solid #d3bf98; }
.letter summary { padding: 8px 0 4px; color: #84491f; font-size: 0.875rem; }
.letter button { width: 100%; margin-top: 10px; border: 0; background: #33281c; color: #f8eed8; }

@media (width < 68rem) {
  aside :global([role="tablist"]) { flex-direction: row; overflow-x: auto; }
  .letter { padding: 12px 14px 6px; }
  .letter .words { margin-bottom: 10px; font-size: 1.1rem; }
  .letter button { width: auto; margin-bottom: 6px; }
}
