import ./slot { Slot }

fn screen_of(id: Int, slot: Str, design: Text?) -> Screen {
  Screen { id, slot: Slot.read(slot) else panic("not a slot"), mesh: 156, design, ink: "Ink {id}" }
}

fn small_rack() -> Rack {
  Rack {
    screens: [
      screen_of(1, "B2", "Fox"),
      screen_of(2, "A10", "Fox"),
      screen_of(3, "A9", "Owl"),
      Screen { ..screen_of(4, "A1", "Owl"), condition: :torn },
      screen_of(5, "A2", none),
    ],
  }
}

test "a reclaim pulls the marked screens in rack order, and leaves them clean" {
  var rack = small_rack()
  for id in 1..=3 { rack.set_mark(id, true) }
  expect rack.reclaim().map(screen => screen.id) == [3, 2, 1]
  expect rack.screens.filter(screen => screen.is_ready()).map(screen => screen.id) == [1, 2, 3, 5]
  expect rack.reclaim().is_empty()
}

test "a screen that's held, torn, clean or gone can't be marked" {
  var rack = small_rack()
  rack.hold("Fox", "")
  expect rack.set_mark(1, true) fails Refusal.held("Fox")
  expect rack.set_mark(4, true) fails Refusal.torn
  expect rack.set_mark(5, true) fails Refusal.already_clean
  expect rack.set_mark(6, true) fails Refusal.no_such_screen
}

test "holding a set unmarks just its screens, until it's released" {
  var rack = small_rack()
  for id in 1..=3 { rack.set_mark(id, true) }
  rack.hold("Fox", "")
  expect rack.marked().map(screen => screen.id) == [3]
  rack.release("Fox")
  rack.set_mark(1, true)
  expect rack.marked().map(screen => screen.id) == [3, 1]
}

test "a set remembers its size until its last screen has gone" {
  var rack = small_rack()
  rack.set_mark(1, true)
  _ = rack.reclaim()
  expect rack.full_size("Fox") == 2
  rack.set_mark(2, true)
  _ = rack.reclaim()
  expect rack.full_size("Fox") == 0
}
