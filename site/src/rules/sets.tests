import ./helpers { Sketch, rack_from, rack_of, screen_at, update }

fn standings(rack: Rack) -> List<Standing> {
  sets = sets_of(rack)
  rack.screens.map(screen => standing_of(screen, sets))
}

test "one mark spoils a complete set, and makes the rest of it companions" {
  var rack = rack_of([screen_at("A1", "Fox"), screen_at("A2", "Owl"), screen_at("A3", "Fox")])
  expect standings(rack) == [:costly, :costly, :costly]
  rack.set_mark(1, true)
  expect standings(rack) == [:marked, :costly, :companion]
  expect spoiled_sets(rack).map(set => set.design) == ["Fox"]
  _ = rack.reclaim()
  expect standings(rack) == [:clean, :costly, :stray]
}

test "a set with a torn screen is broken already, so a mark spoils nothing" {
  var rack = rack_of([screen_at("A1", "Fox"), screen_at("A2", "Fox", condition: :torn)])
  expect standings(rack) == [:stray, :torn]
  rack.set_mark(1, true)
  expect spoiled_sets(rack).is_empty()
}

test "a new screen mends a set only if it has the torn one's ink" {
  var rack = rack_of([screen_at("A1", "Fox", condition: :torn, ink: "Red")])
  rack.add(screen_at("A2", "Fox", ink: "Blue"))
  expect set_of(rack, "Fox").state() == :broken
  rack.add(screen_at("A3", "Fox", ink: "Red"))
  expect set_of(rack, "Fox").state() == :complete
}

fn complete_designs(rack: Rack) -> List<Text> {
  sets_of(rack).values().filter(set => set.is_complete()).map(set => set.design)
}

test "the sets that are called spoiled are just those that a reclaim breaks" (sketch: Sketch) {
  var rack = rack_from(sketch)
  warned = spoiled_sets(rack).map(set => set.design)
  before = complete_designs(rack)
  _ = rack.reclaim()
  after = complete_designs(rack)
  expect warned == before.filter(design => not after.has(design))
  expect after.all(design => before.has(design))
}

test "a tear breaks a set that prints the same ink from two screens" {
  var rack = rack_of([screen_at("A1", "Fox", ink: "White"), screen_at("A2", "Fox", ink: "White")])
  update(edit rack, Screen { ..rack.screens[0], condition: :torn })
  expect standings(rack) == [:torn, :stray]
}
