import ./helpers { job_of, list_of, rack_of, screen_at, screen_in, slot_at, update }

fn small_rack() -> Rack {
  rack_of([
    screen_at("B2", "Fox"),
    screen_at("A10", "Fox"),
    screen_at("A9", "Owl"),
    screen_at("A1", "Owl", condition: :torn),
    screen_at("A2", none),
  ])
}

test "a reclaim pulls the marked screens in rack order, and leaves them clean" {
  var rack = small_rack()
  for id in 1..=3 { rack.set_mark(id, true) }
  expect rack.reclaim().map(screen => screen.id) == [3, 2, 1]
  expect rack.screens.filter(screen => screen.is_ready()).map(screen => screen.id) == [1, 2, 3, 5]
  expect rack.reclaim().is_empty()
}

test "a screen that's held, torn, clean or gone can't be marked" {
  var rack = small_rack()
  rack.hold("Fox", "")
  expect rack.set_mark(1, true) fails Refusal.held("Fox")
  expect rack.set_mark(4, true) fails Refusal.torn
  expect rack.set_mark(5, true) fails Refusal.already_clean
  expect rack.set_mark(6, true) fails Refusal.no_such_screen
}

test "holding a set unmarks just its screens, until it's released" {
  var rack = small_rack()
  for id in 1..=3 { rack.set_mark(id, true) }
  rack.hold("Fox", "")
  expect rack.marked().map(screen => screen.id) == [3]
  rack.release("Fox")
  rack.set_mark(1, true)
  expect rack.marked().map(screen => screen.id) == [3, 1]
}

test "a set remembers its size until its last screen has gone" {
  var rack = small_rack()
  rack.set_mark(1, true)
  _ = rack.reclaim()
  expect rack.full_size("Fox") == 2
  rack.set_mark(2, true)
  _ = rack.reclaim()
  expect rack.full_size("Fox") == 0
}

test "a held set can't lose a screen by an edit or a removal" {
  var rack = small_rack()
  rack.hold("Fox", "")
  fox = copy rack.screens[0]
  expect update(edit rack, Screen { ..fox, design: none }) fails Refusal.held("Fox")
  expect update(edit rack, Screen { ..fox, design: "Owl" }) fails Refusal.held("Fox")
  expect rack.remove(1) fails Refusal.held("Fox")
}

test "a held screen can be moved, or recorded as torn" {
  var rack = small_rack()
  rack.hold("Fox", "")
  changed = Screen { ..rack.screens[0], slot: slot_at("C1"), condition: :torn }
  update(edit rack, changed)
  expect rack.screens[0] == changed
}

test "a slot takes one screen" {
  var rack = small_rack()
  expect rack.add(screen_at("A9", none)) fails Refusal.slot_taken(_)
  expect update(edit rack, Screen {
    ..rack.screens[0],
    slot: slot_at("A9"),
  }) fails Refusal.slot_taken(_)
}

test "an edit keeps a mark, unless the screen tears or gets another design" {
  var rack = small_rack()
  rack.hold("Owl", "")
  for id in 1..=2 { rack.set_mark(id, true) }
  update(edit rack, Screen { ..rack.screens[0], mesh: 200, is_marked: false })
  expect rack.marked().size == 2
  update(edit rack, Screen { ..rack.screens[0], condition: :torn })
  update(edit rack, Screen { ..rack.screens[1], design: "Owl" })
  expect rack.marked().is_empty()
}

test "a set remembers a screen that was removed, or given another design" {
  var rack = small_rack()
  if each(true, false) {
    rack.remove(1)
  } else {
    update(edit rack, Screen { ..rack.screens[0], design: "Elk" })
  }

  expect rack.screens.count(screen => screen.carries("Fox")) == 1
  expect rack.full_size("Fox") == 2
}

test "a set that's washed and burned again every week doesn't pile up peaks" {
  var rack = small_rack()
  fox = screen_in(rack, 1)
  for _ in 0..52 {
    rack.set_mark(1, true)
    _ = rack.reclaim()
    update(edit rack, fox)
  }

  expect rack.peaks["Fox"].size == 1
}

test "a set whose screen tears and is replaced every week doesn't pile up peaks" {
  var rack = small_rack()
  fox = Screen { ..screen_in(rack, 1), ink: each(screen_in(rack, 1).ink, none) }
  for _ in 0..52 {
    id = rack.screens.first_where(screen => screen.slot == fox.slot)?.id else panic("it's gone")
    update(edit rack, Screen { ..fox, id, condition: :torn })
    rack.remove(id)
    rack.add(fox)
  }

  expect rack.peaks["Fox"].size == 1
}

test "a screen can be added whatever ids a backup has" (drawn: [Int; 3]) {
  var screens = List<Text>()
  for id in Set.of(drawn[..] + [1, each(2, Int.max_value())]) {
    screens.push("\{\"id\":{id},\"slot\":\"A{screens.size + 1}\",\"mesh\":156}")
  }

  var rack = json.decode<Rack>("\{\"screens\":[{screens.join(",")}]}")
  rack.add(screen_at("B1", none))
  expect Set.of(rack.screens.map(screen => screen.id)).size == screens.size + 1
}

test "listing a design unmarks just its screens, however they're spelled, until it's taken off" {
  var rack = small_rack()
  rack.add(screen_at("C1", "fox"))
  rack.mark_all([1, 2, 3, 6])
  rack.set_jobs(list_of([job_of("FOX", [("Red", 110)])]))
  expect rack.set_mark(1, true) fails Refusal.listed("Fox")
  rack.mark_all([1, 2, 6])
  expect rack.marked().map(screen => screen.id) == [3]
  rack.set_jobs(JobList())
  rack.set_mark(1, true)
  expect rack.marked().map(screen => screen.id) == [3, 1]
}

test "a listed screen can be edited or removed, and listing and holding are separate" {
  var rack = small_rack()
  list = list_of([job_of("Fox", [("Red", 110)]), job_of("Owl", [("Red", 110)])])
  rack.set_jobs(list)
  update(edit rack, screen_in(rack, 1).washed())
  rack.remove(2)
  rack.hold("Owl", "")
  rack.set_jobs(JobList())
  expect rack.set_mark(3, true) fails Refusal.held("Owl")
  rack.set_jobs(list)
  rack.release("Owl")
  expect rack.set_mark(3, true) fails Refusal.listed("Owl")
}
