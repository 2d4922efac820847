import ./helpers { Sketch, Weave, job_of, list_of, rack_from, rack_of, screen_at }

fn mixed_rack() -> Rack {
  var rack = rack_of([
    screen_at("A1", none, condition: :worn),
    screen_at("A2", none, condition: :torn),
    screen_at("A3", "Fox"),
    screen_at("A4", "Fox"),
    screen_at("A5", "Fox", condition: :torn),
    screen_at("A6", "Owl"),
    screen_at("A7", none, mesh: 110),
  ])
  rack.hold("Owl", "")
  rack.set_mark(3, true)
  rack
}

test "torn screens, held ones and other meshes are left out of a tally" {
  tally = tally_of(mixed_rack(), 156, 6, 0)
  expect tally == Tally { mesh: 156, typed: 6, to_burn: 0, clean: 1, marked: 1, washable: 1 }
  expect (tally.shortfall(), tally.out_of_reach(), tally.spare_marks()) == (4, 3, 0)
}

test "a mark is spare if the clean screens are enough" {
  tally = tally_of(mixed_rack(), 156, each(0, 1), 0)
  expect (tally.shortfall(), tally.out_of_reach(), tally.spare_marks()) == (0, 0, 1)
}

test "a mesh that's needed is tallied even if the rack has none" {
  needs: Needs = Map.of_pairs([(86, 2), (305, 0)])
  expect tallies_of(mixed_rack(), needs).map(tally => (tally.mesh, tally.shortfall()))
    == [(86, 2), (110, 0), (156, 0)]
}

test "each line to burn adds to its mesh's need, even past the most that can be typed" {
  var rack = mixed_rack()
  rack.set_jobs(list_of([
    job_of("Owl", [("Ink A6", 156), ("Red", 156), ("Red", 355), (none, 355)]),
  ]))
  expect tallies_of(rack, Map.of_pairs([(156, 999)]))
      .map(it => (it.mesh, it.need(), it.shortfall()))
    == [(110, 0, 0), (156, 1000, 998), (355, 2, 2)]
}

test "a reclaim leaves as many clean screens as the tally promised" (sketch: Sketch, weave: Weave) {
  var rack = rack_from(sketch)
  before = tally_of(rack, weave.mesh, 5, 0)
  _ = rack.reclaim()
  expect tally_of(rack, weave.mesh, 5, 0)
    == Tally { ..before, clean: before.clean + before.marked, marked: 0 }
}
