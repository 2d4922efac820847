import time { Date }
import ./helpers { Design, Sketch, rack_from, rack_of, screen_at }
import ./sets { spoiled_sets }

fn need_of(count: u8) -> Needs { Map.of_pairs([(156, Int(count))]) }

test "strays are used before any set is spoiled" {
  rack = rack_of([
    screen_at("A1", "Fox"),
    screen_at("A2", "Owl"),
    screen_at("A3", "Owl", condition: :torn),
  ])
  expect plan_for(rack, need_of(1)) == Plan { marks: [2], spoils: 0, is_fewest: true }
  expect plan_for(rack, need_of(9)) == Plan { marks: [2, 1], spoils: 1, is_fewest: true }
}

test "of sets that would do as well, the one that has waited longest is spoiled" {
  rack = rack_of([
    Screen { ..screen_at("A1", "Fox"), last_used: Date.of(2026, 5, 1) },
    Screen { ..screen_at("A2", "Owl"), last_used: Date.of(2024, 5, 1) },
    Screen { ..screen_at("A3", "Elk"), last_used: Date.of(9999, 5, 1) },
  ])
  expect plan_for(rack, need_of(1)).marks == [2]
}

test "a good screen is picked before a worn one" {
  rack = rack_of([screen_at("A1", "Fox", condition: :worn), screen_at("A2", "Fox")])
  expect plan_for(rack, need_of(1)).marks == [2]
}

type Few = Int where 0 <= it <= 5

fn shortfalls(rack: Rack, needs: Needs) -> List<Int> {
  tallies_of(rack, needs).map(tally => tally.shortfall())
}

test "no other choice of designs covers as much and spoils fewer" (
  sketch: Sketch,
  counts: [Few; 3],
) {
  needs: Needs = Map.of_pairs([(110, Int(counts[0])), (156, Int(counts[1])), (230, Int(counts[2]))])
  start = rack_from(sketch)
  plan = plan_for(start, needs)
  var planned = copy start
  planned.mark_all(plan.marks)

  left = shortfalls(planned, needs)
  expect left == tallies_of(start, needs).map(tally => tally.out_of_reach())
  expect plan.marks.size == shortfalls(start, needs).sum() - left.sum()
  spoiled = spoiled_sets(planned).size
  expect spoiled == spoiled_sets(start).size + plan.spoils

  for bits in 0..64 {
    designs = Design.all.filter(design => (bits >> Int(design)) & 1 == 1)
    washed = start.screens.filter(screen => designs.any(design => screen.carries(design.name)))
    var other = copy start
    other.mark_all(washed.map(screen => screen.id))
    if shortfalls(other, needs) == left { expect spoiled_sets(other).size >= spoiled }
  }
}
