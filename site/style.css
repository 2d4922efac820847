@import "stet/look";

/* A shop's ledger: cream paper, blue rules and a red margin. Each view has its own sheet beside it. */
@palette { color: #27477d; gray: warm }

:root {
  --radius: 4px;
  --font-size: 14px;
  --font-heading: "Iowan Old Style", Charter, Georgia, "Liberation Serif", serif;
  --font-figures: ui-monospace, Menlo, Consolas, "DejaVu Sans Mono", monospace;
  --desk: light-dark(#f3eee2, #171614);
  --paper: light-dark(#fffdf7, #201f1c);
  --rule: light-dark(#cfdcea, #333c48);
  --margin-rule: light-dark(#e2a09a, #7a4641);
  --marked-wash: light-dark(#dfeafb, #22334e);
  --companion-wash: light-dark(#fff1b8, #433914);
  --companion-edge: light-dark(#d6a316, #c39a2b);
  --companion-ink: light-dark(#6b5000, #f2d470);
  --listed-ink: light-dark(#63379f, #c9aef2);
}

body { background: var(--desk) }
h2, h3 { margin: 0 }
h2 { font: 700 1.2rem var(--font-heading) }
dialog > h2 { margin-bottom: 0.75rem }

.swatch {
  display: inline-block;
  flex: none;
  width: 0.8em;
  height: 0.8em;
  margin-inline-end: 0.5em;
  border-radius: 50%;
  box-shadow: 0 0 0 1px light-dark(#0004, #fff5);
  vertical-align: -0.05em;
  print-color-adjust: exact;
}

/* In their usual corner, toasts would cover the button that confirms a reclaim. */
.toasts { --toasts-inset: auto 1rem 4.5rem auto }

@media (width >= 64rem) {
  .toasts { --toasts-inset: auto 21.5rem 1rem auto }
}

/* An open pull sheet is all that's printed. */
@media print {
  body { background: none }
  .desk:has(> .pull-sheet) > :not(.pull-sheet) { display: none }
}
