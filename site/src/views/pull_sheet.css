.pull-sheet { --background: var(--paper); --border: var(--rule); width: 42rem; background: var(--paper) }

header {
  display: flex;
  flex-wrap: wrap;
  align-items: baseline;
  justify-content: space-between;
  padding-bottom: 0.4rem;
  border-bottom: 3px double var(--muted-foreground);
}

h2 { font-size: 1.6rem; outline: none }
.lines { flex: none }
.lines :global(td) { height: auto; padding-block: 0.35rem }
.lines :global(tbody .slot) { font: 700 1rem var(--font-figures) }

.tick-box {
  display: inline-block;
  width: 1em;
  height: 1em;
  margin-inline-end: 0.75em;
  border: 1.5px solid;
  vertical-align: -0.15em;
}

.sums { display: grid; gap: 0.25rem }
.sums p { margin: 0 }
footer select { width: auto; margin-inline-end: auto }

@media (width < 40rem) {
  .lines :global(:is(td, th)) { min-width: 0; padding-inline: 0.25rem }

  /* A fifth column only fits if the sheet takes the whole width, and long words can break. */
  .pull-sheet:has(.purpose) { max-width: 100%; padding-inline: 0.5rem }
  .lines:has(.purpose) :global(td) { font-size: 0.85rem }
  .purpose { overflow-wrap: anywhere }
}

@media print {
  .pull-sheet { --paper: white; width: 100% }
  footer { display: none }
}
