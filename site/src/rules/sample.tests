import ./plan { plan_for }

type Count = Int where 0 <= it <= 16

test "the search is never cut short on the sample rack" (counts: [Count; 5]) {
  rack = crowded_rack(Date { year: 2027, month: 1, day: 8 })
  var wanted: Needs = Map()
  for i, mesh in needs.keys() { wanted[mesh] = counts[i] }
  expect plan_for(rack, wanted).is_fewest
}
