h2 { font: 500 1.5rem var(--font-heading); outline: none; }
ol { margin: 0; }
li b { color: var(--handle); }
.backward { color: var(--backward); }
