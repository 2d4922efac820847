.register { display: flex; flex-direction: column; gap: 0.5rem; min-width: 0 }
.tools { display: flex; flex-wrap: wrap; align-items: center; gap: 0.4rem }
.tools :global(input[type="search"]) { width: 10rem }
.grouping { display: flex; align-items: center; gap: 0.5rem; margin-inline-start: auto; white-space: nowrap }
.filtered { display: flex; flex-wrap: wrap; gap: 0 0.5rem; color: var(--muted-foreground) }

/* It takes the room that's left, but always has enough for its headings, five rows and a scroll bar. */
.ledger {
  --border: var(--rule);
  --background: var(--paper);
  flex: 1 1 0px;
  min-height: 14.5rem;
  margin: 0;
  padding: 0;
  border: 1px solid var(--rule);
  border-radius: var(--radius);
  background: var(--paper);
}

.ledger :global(:is(td, th)) { padding-inline: 0.55rem }
.ledger :global(thead th) { border-bottom: 3px double var(--muted-foreground) }
.ledger :global(tbody :is(td, th)) { border-inline-end: 1px solid var(--rule) }
.ledger :global(tbody .slot) {
  border-inline-end: 3px double var(--margin-rule);
  font-family: var(--font-figures);
}

.ledger :global(tr:has(.is-marked)) { --row-background: var(--marked-wash) }
.ledger :global(tr:has(.is-companion)) { --row-background: var(--companion-wash) }

/* The headings are taller on a touch screen. */
@media (pointer: coarse) {
  .ledger { min-height: 15.25rem }
}

/* On paper, there's no window to fill. */
@media print {
  .ledger { flex: none }
}

@media (width < 40rem) {
  .tools { flex: none; flex-wrap: nowrap; overflow-x: auto; padding: 2px }
  .tools > :global(*) { flex: none }
}
