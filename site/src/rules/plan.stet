// Proposes which screens to wash. The rack still has the last word on each mark.
import ./cover
import ./rack { Rack }
import ./screen { Mesh, Screen, in_rack_order }
import ./sets {
  ScreenSet, sets_of, sets_that_are, sound_screens_of, standing_in, standing_of, state_in,
}
import ./supply { Needs, Tally, tallies_of }

part proofs/plan

// `marks` are the ids of the screens to mark, on top of those that are marked already. `spoils`
// counts the further sets that this breaks.
pub data Plan { marks: List<Int>, spoils: Int, is_fewest: Bool }

// Covers as much of the shortfall as the rack can. It uses the screens that cost nothing, and then
// spoils as few sets as possible, sparing those that were printed most recently.
pub fn plan_for(rack: Rack, needs: Needs) -> Plan {
  // Each mesh gets just as many marks as it's short, or else all that it can have.
  claim every tally in tallies_of(rack, needs) {
    marks_taken(rack, result.marks, tally.mesh) == min(tally.shortfall(), tally.washable)
  }

  tallies = tallies_of(rack, needs)
  free = free_screens(rack)
  complete = complete_sets_newest_first(rack)

  short = tallies.map(tally => {
    within_reach = tally.shortfall() - tally.out_of_reach()
    max(0, within_reach - free.count(screen => screen.mesh == tally.mesh))
  })

  (spoiled, is_fewest) = sets_to_spoil(complete, tallies, short)
  costly = sound_screens_of(spoiled)
  proof choices_are_markable(rack, free, spoiled)
  picks = picks_for_all(tallies, free + costly)
  prove every tally in tallies {
    marks_taken(rack, picks.map(screen => screen.id), tally.mesh)
      == picks.count(screen => screen.mesh == tally.mesh)
  } by {
    each_pick_is_taken(rack, picks, tally.mesh)
  }

  Plan { marks: picks.map(screen => screen.id), spoils: spoiled.size, is_fewest }
}

// How many screens of a mesh `mark_all` would mark.
pub spec fn marks_taken(rack: Rack, marks: [Int], mesh: Mesh) -> Int {
  rack.screens.count(
    screen => screen.mesh == mesh and rack.is_markable(screen) and marks.has(screen.id)
  )
}

spec fn are_markable(rack: Rack, screens: [Screen]) -> Bool {
  screens.all_distinct(screen => screen.id)
    and every screen in screens { rack.screens.has(screen) and rack.is_markable(screen) }
}

spec fn are_complete(rack: Rack, sets: [ScreenSet]) -> Bool {
  sets.all_distinct(set => set.design) and every set in sets {
    set.screens == rack.screens.filter(screen => screen.design == set.design)
      and state_in(rack, set.design) == :complete
  }
}

// The screens that can be washed without breaking another set.
fn free_screens(rack: Rack) -> List<Screen> {
  claim are_markable(rack, result)
  claim every screen in result { standing_in(rack, screen) is :companion | :stray }

  prove in_rack_order(rack.screens).all_distinct(screen => screen.id)
  sets = sets_of(rack)
  in_rack_order(rack.screens).filter(screen => standing_of(screen, sets) is :companion | :stray)
}

fn complete_sets_newest_first(rack: Rack) -> List<ScreenSet> {
  claim are_complete(rack, result)

  complete = sets_that_are(rack, :complete)
  complete.sorted_by(recency).reversed()
}

// A set with no date counts as older than any that has one.
fn recency(set: ScreenSet) -> (Bool, Int) {
  day = set.last_used() else return (false, 0)
  (true, Int(day.day_number()))
}

// Also returns whether no fewer would do.
fn sets_to_spoil(
  sets: [ScreenSet],
  tallies: [Tally],
  short: cover.Counts,
) -> (List<ScreenSet>, Bool) {
  proved require short.size == tallies.size and short.all(count => count >= 0)
  proved require sets.all_distinct(set => set.design)
  claim result.0.all_distinct(set => set.design) and every set in result.0 { sets.has(set) }
  claim every at, tally in tallies {
    short[at] <= sound_screens_of(result.0).count(screen => screen.mesh == tally.mesh)
  }

  offers = sets.map(set => offer_of(set, tallies))
  found = cover.fewest(short, offers)
  prove every mesh, tally in tallies {
    sound_screens_of(found.chosen.map(at => sets[at])).count(screen => screen.mesh == tally.mesh)
      == found.chosen.sum(at => cover.offered(offers, at, mesh))
  } by {
    offers_add_up(sets, offers, found.chosen, mesh, tally.mesh)
  }

  (found.chosen.map(at => sets[at]), found.is_fewest)
}

fn offer_of(set: ScreenSet, tallies: [Tally]) -> cover.Counts {
  tallies.map(tally => set.sound_screens().count(screen => screen.mesh == tally.mesh))
}

fn picks_for_all(tallies: [Tally], choices: [Screen]) -> List<Screen> {
  proved require choices.all_distinct(screen => screen.id)
  proved require tallies.all_distinct(tally => tally.mesh)
  claim result.all_distinct(screen => screen.id) and every pick in result { choices.has(pick) }
  claim every tally in tallies {
    result.count(screen => screen.mesh == tally.mesh)
      == min(tally.shortfall(), choices.count(screen => screen.mesh == tally.mesh))
  }

  var picks = List<Screen>()
  for done, tally in tallies {
    invariant every pick in picks {
      choices.has(pick) and any seen in tallies[..done] { seen.mesh == pick.mesh }
    }

    invariant every seen in tallies[..done] {
      picks.count(screen => screen.mesh == seen.mesh)
        == min(seen.shortfall(), choices.count(screen => screen.mesh == seen.mesh))
    }

    picks += picks_for(tally, choices)
  }

  picks
}

// Tomorrow's jobs get the good screens before the worn ones.
fn picks_for(tally: Tally, choices: [Screen]) -> List<Screen> {
  claim result.size == min(tally.shortfall(), choices.count(screen => screen.mesh == tally.mesh))
  claim every pick in result { pick.mesh == tally.mesh and choices.has(pick) }
  claim if choices.all_distinct(screen => screen.id) { result.all_distinct(screen => screen.id) }

  var picks = choices.filter(screen => screen.mesh == tally.mesh)
  picks.sort_by(screen => Int(screen.condition))
  picks[..min(picks.size, tally.shortfall())]
}
