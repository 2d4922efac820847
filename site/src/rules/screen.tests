test "rack order goes by bay, and then by number" {
  screens = ["B2", "A10", "A9"].map(name => {
    Screen { id: 0, slot: Slot.read(name) else panic("not a slot"), mesh: 110 }
  })

  expect in_rack_order(screens).map(screen => "{screen.slot}") == ["A09", "A10", "B02"]
}

test "washing makes any screen ready, unless it's torn" (screen: Screen) {
  expect screen.washed().is_ready() == (screen.condition is :good | :worn)
}
