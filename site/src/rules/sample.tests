import ./helpers { update }
import ./plan { plan_for }

type Count = Int where 0 <= it <= 16

test "the search is never cut short on the sample rack" (counts: [Count; 5]) {
  rack = crowded_rack(Date { year: 2027, month: 1, day: 8 })
  var wanted: Needs = Map()
  for i, mesh in needs.keys() { wanted[mesh] = counts[i] }
  expect plan_for(rack, wanted).is_fewest
}

test "whatever ink a screen is given, each set needs all the screens that it began with" {
  rack = crowded_rack(Date { year: 2027, month: 1, day: 8 })
  for (design, _, _) in designs {
    members = rack.members(design)
    for screen in members {
      for other in members {
        var changed = copy rack
        update(edit changed, Screen { ..screen, ink: other.ink })
        expect changed.full_size(design) == members.size
      }
    }
  }
}
