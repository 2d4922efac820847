import ./helpers { job_of, rack_of, screen_at, screen_in, update }
import ./screen { Mesh }

fn offer(lines: [(Text?, Mesh)], size: Int) -> Reprint? {
  Reprint { lines: job_of("Fox", lines).lines, size }
}

test "each sound screen gives a line, and so does each ink that only torn ones have" {
  rack = rack_of([
    screen_at("B1", "Fox", mesh: 200, condition: :torn, ink: "Blue"),
    screen_at("A10", "Fox", ink: "Red"),
    screen_at("A9", "Fox", mesh: 110, condition: :torn, ink: "Blue"),
    screen_at("A1", "Fox", mesh: 305, condition: :torn, ink: "Red"),
    screen_at("A2", "Fox", condition: :worn, ink: "Red"),
    screen_at("A3", "Owl"),
  ])

  expect reprint_of(rack, " FOX") == offer([("Red", 156), ("Blue", 110), ("Red", 156)], 3)
  expect reprint_of(rack, each("", "Fo", "Elk")) is none
}

test "a torn screen with no ink gives a line until it's replaced" {
  var rack = rack_of([screen_at("A1", "Fox", ink: "Red"), screen_at("A2", "Fox", mesh: 110)])
  update(edit rack, Screen { ..screen_in(rack, 2), ink: none, condition: :torn })
  expect reprint_of(rack, "Fox") == offer([("Red", 156), (none, 110)], 2)
  rack.add(screen_at("A3", "Fox", mesh: 110, ink: "Blue"))
  expect reprint_of(rack, "Fox") == offer([("Red", 156), ("Blue", 110)], 2)
}
