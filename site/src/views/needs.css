.needs { display: grid; gap: 0.35rem }
header { display: flex; flex-wrap: wrap; align-items: baseline; gap: 0 0.75rem }
.meshes { display: grid; grid-template-columns: repeat(auto-fit, minmax(7.9rem, 1fr)); gap: 0.5rem }

.need {
  --tone: var(--success);
  display: grid;
  align-content: start;
  gap: 0.45rem;
  padding: 0.55rem 0.7rem;
  border: 1px solid var(--rule);
  border-radius: var(--radius);
  background: var(--paper);
}

.short { --tone: var(--destructive) }
.unneeded { --tone: var(--muted-foreground) }

label { display: flex; align-items: center; justify-content: space-between; gap: 0.25rem }
label span { color: var(--muted-foreground); font-weight: 400; line-height: 1 }
label b { color: var(--foreground); font: 700 1.35rem var(--font-heading) }
input { flex: none; width: 3.9rem; min-width: 0; padding-inline: 0.5rem 0.2rem; font-weight: 600 }
input:invalid { border-color: var(--destructive) }

p { display: flex; flex-wrap: wrap; align-items: baseline; justify-content: space-between; gap: 0 0.5rem }
output { color: var(--tone); font-weight: 700 }
.parts { width: 100%; color: var(--listed-ink); font-size: 0.85rem }
small { color: var(--muted-foreground) }

.gauge { height: 0.5rem; background: color-mix(in srgb, var(--tone) 18%, var(--paper)) }
.gauge div { height: 100%; background: var(--success-mark); transition: width 0.2s }
.short .gauge div { background: var(--primary-text) }

.notched {
  mask: linear-gradient(to left, transparent 3px, #000 0) 0 0 / calc((100% + 3px) / var(--notches)) 100%;
}

@media (width < 40rem) {
  .meshes { grid-template-columns: repeat(auto-fill, minmax(6.5rem, 1fr)) }
  .need { padding: 0.45rem }
  label span { font-size: 0.75rem }
  label b { display: block; font-size: 1.15rem }
  input { width: 3.2rem }
  p { flex-direction: column }
}
