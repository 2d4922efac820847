import ./helpers { busy_rack, job_of, list_of, rack_of, screen_at }

fn shown(rack: Rack) -> List<Text> {
  placings_of(rack).map(it => {
    slot = it.screen.map(screen => "{screen.slot}") else "nothing"
    if it.is_to_burn { "burn {slot}" } else { slot }
  })
}

test "a line is on the rack if a sound screen that's left has its design, ink and mesh" {
  var rack = rack_of([
    screen_at("A1", "Fox", condition: :worn, ink: "Red"),
    screen_at("A2", "Fox", ink: "Red"),
    screen_at("A3", "Fox", condition: :torn, ink: "Blue"),
    Screen { ..screen_at("A4", "Fox", mesh: 110), ink: none },
    screen_at("A5", "Owl", ink: "Red"),
  ])

  lines: List<(Text?, Mesh)> = [
    ("Red", 110), (none, 156), ("RED", 156), ("Red", 156), ("Red", 156), ("Blue", 156), (none, 110),
  ]

  rack.set_jobs(list_of([job_of("fox", lines)]))
  lacking = "burn nothing"
  expect shown(rack) == [lacking, lacking, "A02", "A01", lacking, lacking, "A04"]
}

test "lines to burn take Good before Worn, and then rack order, whether clean or marked" {
  var rack = rack_of([
    screen_at("B1", none),
    screen_at("A10", "Elk"),
    screen_at("A9", none, condition: :worn),
    screen_at("A1", none, condition: :torn),
    screen_at("A2", "Elk"),
    screen_at("A3", none, mesh: 110),
  ])

  rack.set_mark(2, true)
  lines: List<(Text?, Mesh)> = [("Red", 156), ("Red", 156)]
  rack.set_jobs(list_of([job_of("Owl", lines), job_of("Fox", lines)]))
  expect shown(rack) == ["burn A10", "burn B01", "burn A09", "burn nothing"]
}

// The model deals each kind of screen from a pile of its own.
test "the lines get the screens that dealing from sorted piles would give" (seed: u64) {
  rack = busy_rack(seed)
  var piles = Map<Text, List<Text>>()
  for condition in ["good", "worn"] {
    for screen in rack.screens.sorted_by(it => "{it.slot}") {
      if screen.condition.name != condition { continue }
      kind = if screen.is_marked or screen.design is none {
        "{screen.mesh}"
      } else {
        "{screen.design else ""}/{screen.ink else ""}/{screen.mesh}".lower_ascii()
      }

      piles.get_or_insert(kind, []).insert(0, "{screen.slot}")
    }
  }

  var dealt = List<Text>()
  for job in rack.jobs.all {
    for line in job.lines {
      kind = "{job.design}/{line.ink else ""}/{line.mesh}".lower_ascii()
      if piles.get_or_insert(kind, []).pop() is some(slot) {
        dealt.push(slot)
      } else {
        dealt.push("burn {piles.get_or_insert("{line.mesh}", []).pop() else "nothing"}")
      }
    }
  }

  expect shown(rack) == dealt
}
