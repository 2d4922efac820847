test "a slot is read however it's typed" {
  expect Slot.read(each("B07", "b7", " B-7 ", "b 07")) == Slot { bay: 'B', number: 7 }
}

test "a name that isn't a bay letter and a number from 1 to 99 is refused" {
  expect Slot.read(each("", "B", "7", "B0", "B100", "BB7", "É7", "B--7", "B7x")) is none
}

test "a slot reads back as it's written" (slot: Slot) { expect Slot.read("{slot}") == slot }

// The table sorts slots by their text, and the pull sheet by their position.
test "slots' names are in rack order" (a: Slot, b: Slot) {
  expect ("{a}" < "{b}") == (a.position() < b.position())
}
