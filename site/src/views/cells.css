.condition-worn { color: var(--warning) }
.condition-torn { color: var(--destructive); font-weight: 600 }

.standing b { font-weight: 600 }
.standing small { color: var(--muted-foreground); font-size: 0.9em }
.is-marked b { color: var(--primary-text) }
.is-companion b { color: var(--companion-ink) }
.is-stray b, .is-clean b { color: var(--success) }
.is-listed b { color: var(--listed-ink) }
.is-costly b { font-weight: 400 }
.is-torn b { color: var(--destructive) }

/* This fills its cell, which is positioned because the first column is pinned. */
.margin {
  position: absolute;
  inset: 0;
  display: flex;
  align-items: center;
  justify-content: center;
  width: auto;
  color: var(--muted-foreground);
}

label.margin { cursor: pointer }
.margin input { align-self: center; margin: 0; cursor: pointer }

.struck { text-decoration: line-through 1px color-mix(in srgb, var(--destructive) 70%, transparent) }
.row-menu { height: 1.6rem; min-height: 0; margin-block: -0.3rem }
