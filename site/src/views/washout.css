.washout {
  display: flex;
  flex-direction: column;
  min-height: 0;
  border: 1px solid var(--rule);
  border-radius: var(--radius);
  background: var(--paper);
}

.totals {
  display: grid;
  grid-template-columns: repeat(3, 1fr);
  gap: 0;
  margin: 0;
  border-bottom: 3px double var(--muted-foreground);
  text-align: center;
}

.totals div { display: flex; flex-direction: column-reverse; padding: 0.5rem 0 }
.totals div + div { border-inline-start: 1px solid var(--rule) }
.totals dd { margin: 0; font: 700 2rem/1.1 var(--font-heading); font-variant-numeric: lining-nums }
.totals dt, .choices p { margin: 0; color: var(--muted-foreground); font-size: 0.82rem }

.choices { flex: 1; min-height: 0; overflow-y: auto; outline: none }
section { display: grid; gap: 0.45rem; padding: 0.75rem 0.9rem }
section + section { border-top: 1px solid var(--rule) }

.strays { --wanted-wash: var(--success-soft); --wanted-edge: var(--success-mark) }

.spoiled {
  --wanted-wash: var(--companion-wash);
  --wanted-edge: var(--companion-edge);
  display: grid;
  gap: 0.1rem;
  margin-block: 0.2rem;
  padding-inline-start: 0.65rem;
  border-inline-start: 3px solid var(--destructive);
}

.spoiled h3 { font-family: inherit; font-size: 0.95rem; overflow-wrap: anywhere }
.spoiled p { margin-bottom: 0.25rem }

footer { display: grid; gap: 0.6rem; padding: 0.75rem 0.9rem; border-top: 1px solid var(--rule) }
.buttons { display: grid; grid-template-columns: auto 1fr; gap: 0.5rem }

/* Under the register, the totals stay at the foot of the window while screens are being marked. */
@media (width < 64rem), (height < 34rem) {
  .washout { display: contents }
  .washout > * { margin: 0; background: var(--paper) }
  .totals { position: sticky; bottom: 0; z-index: 5; border-top: 1px solid var(--rule) }
  .totals dd { font-size: 1.4rem }
}

/* In a window as low as a phone's on its side, they would cover the register's rows. */
@media (height < 22rem) {
  .totals { position: static }
}
