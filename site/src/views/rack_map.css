.rack {
  --timber: light-dark(#8d6b45, #6f5436);
  display: grid;
  grid-template-columns: repeat(auto-fit, minmax(min(100%, calc(var(--slots) * 0.55rem)), 1fr));
  gap: 0.25rem 1rem;
  grid-column: 1 / -1;
  max-height: 7.5rem;
  overflow-y: auto;
}

.bay { display: flex; align-items: end; gap: 0.4rem; max-width: 30rem; border-bottom: 4px solid var(--timber) }
.bay b { color: var(--muted-foreground); font: 700 1.1rem/1.3 var(--font-heading) }

.slots {
  display: grid;
  flex: 1;
  grid-template-columns: repeat(var(--slots), minmax(0, 1fr));
  height: 3.2rem;
}

/* The button stays still while its screen moves, so that it doesn't slip from under the pointer. */
.edge { position: relative; min-width: 0; height: 100%; padding: 0; background: none; cursor: pointer }

.edge::before {
  --frame: light-dark(#e0dbcf, #4b4842);
  content: "";
  position: absolute;
  inset: 0.75rem 14% 0;
  border: 1px solid light-dark(#0005, #fff4);
  border-radius: 1px;
  background: linear-gradient(var(--ink) 0 0) center / 3px 76% no-repeat, var(--frame);
  transition: translate 0.18s, opacity 0.18s;
}

.marked::before { --frame: var(--primary-text); translate: 0 -0.7rem }
.companion::before { --frame: light-dark(#ffd54a, #c39a2b); translate: 0 -0.3rem }
.stray::before { --frame: light-dark(#9fd8ae, #2f7547) }
.listed::before { --frame: light-dark(#b996e8, #7a52b8) }
.clean::before { background: var(--paper) }
.held::before { --frame: repeating-linear-gradient(135deg, #6d695f 0 2px, #b5afa2 0 4px) }
.torn::before { border: 1px dashed var(--destructive); background: none }
.rack:has(.related:hover) .edge:not(.related)::before { opacity: 0.3 }
