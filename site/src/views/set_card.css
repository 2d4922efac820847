h2 { overflow-wrap: anywhere; outline: none }
ul { margin: 0 0 1rem; padding: 0; border-top: 1px solid var(--rule); list-style: none }

li {
  display: grid;
  grid-template-columns: 3rem 1fr auto;
  align-items: baseline;
  margin: 0;
  padding-block: 0.35rem;
  border-bottom: 1px solid var(--rule);
}

li b { font-family: var(--font-figures) }
.hold { display: grid; grid-template-columns: 1fr auto; align-items: end; gap: 0.5rem }
.hold > * { align-self: end; margin: 0 }
.full-size input { width: 5rem }
