.jobs { display: grid; grid-template-columns: minmax(0, 1fr); gap: 0.35rem }
header { display: flex; align-items: baseline; gap: 0.75rem }
header span { flex: 1 }
h2, header button { flex: none }

.job-table {
  --border: var(--rule);
  --background: var(--paper);
  margin: 0;
  padding: 0;
  border: 1px solid var(--rule);
  border-radius: var(--radius);
  background: var(--paper);
}

.job-table :global(thead) { display: none }
.job-table :global(tbody :is(td, th)) { height: auto; padding: 0.1rem 0.55rem; white-space: normal; overflow-wrap: anywhere }
.job-table :global(.job-design) { width: 11.5rem; font-weight: 600 }

ul { display: flex; flex-wrap: wrap; gap: 0.15rem 0.3rem; margin: 0; padding: 0; list-style: none }
li { margin: 0; padding: 0 0.4rem; border: 1px solid var(--rule); border-radius: var(--radius); font-size: 0.82rem }
li b { font-weight: 600 }
.to-burn { border-style: dashed; border-color: var(--listed-ink) }
.to-burn b { color: var(--listed-ink) }
.unwashed { margin-inline-start: 0.2rem; color: var(--primary-text) }
li:has(.unwashed) { background: var(--marked-wash) }
.lacking { border-color: var(--destructive) }
.lacking b { color: var(--destructive) }

.job-actions { display: flex; justify-content: end; gap: 0.2rem }

/* A long list scrolls by itself, to leave the register its room. */
@media screen and (width >= 64rem) and (height >= 34rem) {
  .job-table { max-height: 23dvh; overflow-y: auto }
  .job-actions button { height: 1.75rem; min-height: 0 }
}

@media (width < 40rem) {
  header { flex-wrap: wrap; justify-content: space-between; row-gap: 0 }
  header span { order: 1; flex-basis: 100% }
}
