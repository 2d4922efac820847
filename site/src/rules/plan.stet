// Proposes which screens to wash. The rack still has the last word on each mark.
import ./cover
import ./rack { Rack }
import ./screen { Screen, in_rack_order }
import ./sets { ScreenSet, sets_of, sets_that_are, standing_of }
import ./supply { Needs, Tally, tallies_of }

// `marks` are the ids of the screens to mark, on top of those that are marked already. `spoils`
// counts the further sets that this breaks.
pub data Plan { marks: List<Int>, spoils: Int, is_fewest: Bool }

// Covers as much of the shortfall as the rack can. It uses the screens that cost nothing, and then
// spoils as few sets as possible, sparing those that were printed most recently.
pub fn plan_for(rack: Rack, needs: Needs) -> Plan {
  tallies = tallies_of(rack, needs)
  free = free_screens(rack)
  complete = complete_sets_newest_first(rack)

  short = tallies.map(tally => {
    within_reach = tally.shortfall() - tally.out_of_reach()
    max(0, within_reach - free.count(screen => screen.mesh == tally.mesh))
  })

  found = cover.fewest(short, complete.map(set => offer_of(set, tallies)))

  choices = free + found.chosen.flat_map(at => complete[at].sound_screens())
  marks = tallies.flat_map(tally => picks_for(tally, choices))
  Plan { marks, spoils: found.chosen.size, is_fewest: found.is_fewest }
}

// The screens that can be washed without breaking another set.
fn free_screens(rack: Rack) -> List<Screen> {
  sets = sets_of(rack)
  in_rack_order(rack.screens).filter(screen => standing_of(screen, sets) is :companion | :stray)
}

fn complete_sets_newest_first(rack: Rack) -> List<ScreenSet> {
  complete = sets_that_are(rack, :complete)
  complete.sorted_by(set => set.last_used().map(day => Int(day.day_number())) else 0).reversed()
}

fn offer_of(set: ScreenSet, tallies: [Tally]) -> cover.Counts {
  tallies.map(tally => set.sound_screens().count(screen => screen.mesh == tally.mesh))
}

// Tomorrow's jobs get the good screens before the worn ones.
fn picks_for(tally: Tally, choices: [Screen]) -> List<Int> {
  var picks = choices.filter(screen => screen.mesh == tally.mesh)
  picks.sort_by(screen => Int(screen.condition))
  picks[..min(picks.size, tally.shortfall())].map(screen => screen.id)
}
