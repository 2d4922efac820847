.desk {
  display: flex;
  flex-direction: column;
  gap: 0.75rem;
  max-width: 100rem;
  height: 100dvh;
  margin-inline: auto;
  padding: 0.75rem 1.25rem;
}

.masthead { display: flex; flex-wrap: wrap; align-items: baseline; gap: 0.25rem 1rem }
.masthead h1 { font-size: 1.65rem }
.masthead p { flex: 1; color: var(--muted-foreground) }
