.condition-worn { color: var(--warning) }
.condition-torn { color: var(--destructive); font-weight: 600 }

.standing b { font-weight: 600 }
.standing small { color: var(--muted-foreground); font-size: 0.9em }
.is-marked b { color: var(--primary-text) }
.is-companion b { color: var(--companion-ink) }
.is-stray b, .is-clean b { color: var(--success) }
.is-costly b { font-weight: 400 }
.is-torn b { color: var(--destructive) }

.margin {
  display: inline-flex;
  justify-content: center;
  width: 100%;
  color: var(--muted-foreground);
  align-items: center;
  height: 1lh;
  vertical-align: top;
}

.margin input { margin: 0; cursor: pointer }
