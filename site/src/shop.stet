// The page's state. The table's filters aren't here, so no figure below can depend on them.
import locale
import time { Date }
import widgets/toasts
import ./rules/rack { Rack, Refusal }
import ./rules/rows { rows_of }
import ./rules/sample
import ./rules/screen { Mesh }
import ./rules/sets { sets_of, spoiled_sets, standing_of, strays_of }
import ./rules/supply { Need, tallies_of }
import ./wording

pub var rack = sample.crowded_rack(today())
var needs = sample.needs
pub var newest_spoiled: Text? = none

pub live rows = rows_of(@rack)
pub live sets = sets_of(@rack)
pub live tallies = tallies_of(@rack, @needs)
pub live shortfall = @tallies.sum(tally => tally.shortfall())
pub live marked = @rack.marked()
pub live strays = strays_of(@rack)
pub live spoiled = spoiled_sets(@rack).sorted_by(set => set.design != @newest_spoiled)

pub fn is_short_of(mesh: Mesh) -> Bool {
  @tallies.any(tally => tally.mesh == mesh and tally.shortfall() > 0)
}

pub fn today() -> Date { locale.local_date(Clock.now()) else time.date(Clock.now()) }

pub fn set_need(mesh: Mesh, need: Need) { @needs[mesh] = need }

pub fn toggle_mark(id: Int) {
  screen = @rack.screens.first_where(it => it.id == id) else return
  if standing_of(screen, @sets) == :costly { @newest_spoiled = screen.design }
  change(it => it.set_mark(id, not screen.is_marked))
}

// Makes all of a change, or else none of it and says why.
fn change(make_change: fn(edit Rack) fails Refusal) {
  var changed = copy @rack
  make_change(edit changed) catch refusal {
    toasts.show(wording.reason(refusal), kind: :warning)
    return
  }

  @rack = changed
}
