.masthead { display: flex; flex-wrap: wrap; align-items: baseline; gap: 0.25rem 1rem; grid-column: 1 / -1 }
h1 { font-size: 1.75rem }
p { flex: 1; color: var(--muted-foreground); white-space: nowrap }
.actions { display: flex; flex-wrap: wrap; align-self: center; gap: 0.15rem }
.alert { flex-basis: 100% }

@media (width < 40rem) {
  p { display: none }
  .actions { flex: 1 0 100%; justify-content: space-between; gap: 0 }
  .actions > button { gap: 0.25rem; padding-inline: 0.25rem }
}
