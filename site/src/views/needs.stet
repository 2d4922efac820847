// How many screens of each mesh tomorrow needs, and how far short the rack is.
import ../rules/supply { Need, Tally }
import ../shop
import ../wording

pub view Needs() {
  <section class="needs" aria-label="Needed tomorrow">
    <header>
      <h2>"Needed tomorrow"</h2>
      <span class="muted">
        "Enter each mesh's count on top of the jobs, then tick screens to wash. Double-click a cell to edit it."
      </span>
    </header>
    if shop.tallies.is_empty() { <p>"Add a screen, and its mesh will show here."</p> }
    <div class="meshes">
      for tally in shop.tallies { <MeshNeed tally={tally}/> }
    </div>
  </section>
}

view MeshNeed(tally: Tally) {
  // A blank field is a need of 0.
  live typed: Need? = if tally.typed == 0 { none } else { tally.typed }

  <div class="need" class.short={tally.shortfall() > 0} class.unneeded={tally.need() == 0}>
    <label>
      <span><b>"{tally.mesh}"</b> " mesh"</span>
      <input
        type="number"
        min="0"
        max="999"
        placeholder="0"
        value={@typed}
        on.change={shop.set_need(tally.mesh, value else 0)}
      />
    </label>
    <Gauge tally={tally}/>
    <p>
      <output aria-label="Shortfall of {tally.mesh} mesh">
        if tally.shortfall() > 0 {
          "{tally.shortfall()} short"
        } else if tally.need() > 0 {
          "Covered"
        } else {
          "Not needed"
        }
      </output>
      <small>{wording.sources(tally)}</small>
      if tally.to_burn > 0 {
        <span class="parts">"{tally.typed} + {tally.to_burn} to burn = {tally.need()}"</span>
      }
    </p>
  </div>
}

// A notch for each screen that's needed, filled once there's a screen for it.
view Gauge(tally: Tally) {
  notches = max(1, tally.need())
  filled = 100.0 * F64(tally.need() - tally.shortfall()) / F64(notches)

  <div class="gauge" class.notched={notches <= 24} style.--notches="{notches}">
    <div style.width="{filled}%"></div>
  </div>
}
