.frames { display: grid; grid-template-columns: repeat(auto-fill, 3rem); gap: 0.35rem }

.frame {
  --thread: light-dark(#0000000d, #ffffff0d);
  display: flex;
  flex-direction: column;
  align-items: center;
  gap: 0;
  padding: 0.35rem 0 0.2rem;
  border: 3px solid light-dark(#b9b4a8, #5d5a52);
  border-radius: 3px;
  background:
    repeating-linear-gradient(0deg, var(--thread) 0 1px, transparent 0 3px),
    repeating-linear-gradient(90deg, var(--thread) 0 1px, transparent 0 3px),
    var(--wash, var(--paper));
  line-height: 1.2;
  cursor: pointer;
}

.frame:hover { translate: 0 -1px }
.wanted { --wash: var(--wanted-wash); border-color: var(--wanted-edge) }
.frame[aria-pressed="true"] { --wash: var(--marked-wash); border-color: var(--primary-text) }

.stencil {
  display: grid;
  place-items: center;
  width: 1.15rem;
  height: 1.15rem;
  margin-bottom: 0.25rem;
  border-radius: 50%;
  background: var(--ink);
  box-shadow: 0 0 0 1px light-dark(#0004, #fff5);
}

[aria-pressed="true"] .stencil { background: none; box-shadow: none; color: var(--primary-text) }
b { font: 600 0.8rem var(--font-figures) }
small { color: var(--muted-foreground); font-size: 0.75rem }
