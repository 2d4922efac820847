import time { Date }
import ./helpers {
  Design, Sketch, busy_rack, job_of, list_of, rack_from, rack_of, screen_at, used_rack,
}
import ./placing { placings_of }
import ./sets { spoiled_sets }

fn need_of(count: u8) -> Needs { Map.of_pairs([(156, Int(count))]) }

test "strays are used before any set is spoiled" {
  rack = rack_of([
    screen_at("A1", "Fox"),
    screen_at("A2", "Owl"),
    screen_at("A3", "Owl", condition: :torn),
  ])
  expect plan_for(rack, need_of(1)) == Plan { marks: [2], spoils: 0, is_fewest: true }
  expect plan_for(rack, need_of(9)) == Plan { marks: [2, 1], spoils: 1, is_fewest: true }
}

test "of sets that would do as well, the one that has waited longest is spoiled" {
  rack = rack_of([
    Screen { ..screen_at("A1", "Fox"), last_used: Date.of(2026, 5, 1) },
    Screen { ..screen_at("A2", "Owl"), last_used: Date.of(2024, 5, 1) },
    Screen { ..screen_at("A3", "Elk"), last_used: Date.of(9999, 5, 1) },
  ])
  expect plan_for(rack, need_of(1)).marks == [2]
}

test "a set with no date is spoiled before one with any date" {
  rack = rack_of([
    Screen { ..screen_at("A1", "Fox"), last_used: Date.of(1926, 1, 4) },
    screen_at("A2", "Owl"),
  ])

  expect plan_for(rack, need_of(1)).marks == [2]
}

test "a good screen is picked before a worn one" {
  rack = rack_of([screen_at("A1", "Fox", condition: :worn), screen_at("A2", "Fox")])
  expect plan_for(rack, need_of(1)).marks == [2]
}

test "a plan leaves a listed design alone, even if its set is broken" {
  var rack = rack_of([
    screen_at("A1", "Fox"),
    screen_at("A2", "Owl"),
    screen_at("A3", "Owl", condition: :torn),
  ])

  rack.set_jobs(list_of([job_of("owl", [("Ink A2", 156)])]))
  expect plan_for(rack, need_of(9)) == Plan { marks: [1], spoils: 1, is_fewest: true }
}

type Few = Int where 0 <= it <= 5

fn shortfalls(rack: Rack, needs: Needs) -> List<Int> {
  tallies_of(rack, needs).map(tally => tally.shortfall())
}

test "no other choice of designs covers as much and spoils fewer" (
  sketch: Sketch,
  counts: [Few; 3],
) {
  needs: Needs = Map.of_pairs([(110, Int(counts[0])), (156, Int(counts[1])), (230, Int(counts[2]))])
  start = rack_from(sketch)
  plan = plan_for(start, needs)
  var planned = copy start
  planned.mark_all(plan.marks)

  left = shortfalls(planned, needs)
  expect left == tallies_of(start, needs).map(tally => tally.out_of_reach())
  expect plan.marks.size == shortfalls(start, needs).sum() - left.sum()
  spoiled = spoiled_sets(planned).size
  expect spoiled == spoiled_sets(start).size + plan.spoils

  for bits in 0..64 {
    designs = Design.all.filter(design => (bits >> Int(design)) & 1 == 1)
    washed = start.screens.filter(screen => designs.any(design => screen.carries(design.name)))
    var other = copy start
    other.mark_all(washed.map(screen => screen.id))
    if shortfalls(other, needs) == left { expect spoiled_sets(other).size >= spoiled }
  }
}

fn needs_of(counts: [Int]) -> Needs {
  Map.of_pairs([(110, counts[0]), (156, counts[1]), (230, counts[2])])
}

// What really comes of washing some screens, going by the rack afterwards and not by its warnings.
data Outcome { lacking: List<Int>, broken: List<Text> }

fn outcome_of(start: Rack, needs: Needs, ids: [Int]) -> Outcome {
  var rack = copy start
  rack.mark_all(ids)
  _ = rack.reclaim()
  after = sets_of(rack)
  Outcome {
    lacking: needs.map((mesh, need) => {
      to_burn = placings_of(rack).count(it => it.is_to_burn and it.line.mesh == mesh)
      max(
        0,
        need + to_burn - rack.screens.count(screen => screen.mesh == mesh and screen.is_ready()),
      )
    }),
    broken: sets_of(start)
      .filter(
        (design, set) => set.is_complete() and not (after.get(design)?.is_complete() else false)
      )
      .keys(),
  }
}

// When each design was last printed, with the latest first. One that has no date comes last.
fn last_printed(rack: Rack, designs: [Text]) -> List<Text> {
  days = designs.map(design => {
    rack.members(design).filter_map(screen => screen.last_used).map(day => "{day}").max() else ""
  })

  days.sorted().reversed()
}

test "on a rack with a past, with or without jobs, no plan covers more, breaks fewer sets or spares newer ones" (
  seed: u64,
  counts: [Few; 3],
) {
  set_time_limit(2m)
  start = if each(false, true) { busy_rack(seed) } else { used_rack(seed, 6, 16) }
  needs = needs_of(counts.map(count => Int(count)))
  plan = plan_for(start, needs)
  planned = outcome_of(start, needs, plan.marks)
  expect plan.is_fewest and planned.broken.size == spoiled_sets(start).size + plan.spoils

  designs = sets_of(start).keys()
  has_ties = Set.of(last_printed(start, designs)).size < designs.size
  for bits in 0..(1 << designs.size) {
    washed = List.filled_by(designs.size, at => at).filter(at => (bits >> at) & 1 == 1)
    ids = washed.flat_map(at => start.members(designs[at])).map(screen => screen.id)
    other = outcome_of(start, needs, ids)
    for mesh, count in other.lacking { expect count >= planned.lacking[mesh] }
    if other.lacking != planned.lacking { continue }

    expect other.broken.size >= planned.broken.size
    if other.broken.size > planned.broken.size { continue }

    // Of two sets with the same date, either may be spared first.
    compared = if has_ties { min(1, other.broken.size) } else { other.broken.size }
    expect last_printed(start, planned.broken)[..compared]
      <= last_printed(start, other.broken)[..compared]
  }
}

test "a plan whose search was cut short still breaks just as many sets as it says" {
  set_time_limit(2m)
  start = used_rack(u64(each(8, 11)), 70, 250)
  needs = needs_of([50, 50, 50])
  plan = plan_for(start, needs)
  planned = outcome_of(start, needs, plan.marks)
  expect not plan.is_fewest
  expect planned.lacking == tallies_of(start, needs).map(tally => tally.out_of_reach())
  expect planned.broken.size == spoiled_sets(start).size + plan.spoils
}
