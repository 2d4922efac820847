import random
import ./helpers { busy_rack, job_of, list_of, rack_of, screen_at, screen_in, today, update }
import ./plan { plan_for }
import ./sets { set_of }
import ./supply { Needs, tallies_of }

test "Burn does all or none, and writes the names as the rack spells them" {
  var rack = rack_of([
    screen_at("A1", "Fox", ink: "Red"),
    Screen { ..screen_at("A2", none), ink: none },
    screen_at("A3", "Owl", mesh: 110),
  ])

  rack.set_jobs(list_of([job_of("FOX", [("red", 156), ("red", 156), (none, 110)])]))
  expect burn(edit rack, "FOX", today) fails Refusal.line_lacks_screen("FOX", _)
  rack.set_mark(3, true)
  expect burn(edit rack, "FOX", today) fails Refusal.unwashed(_)
  expect finish_printing(edit rack, "FOX", today) fails Refusal.still_to_burn("FOX")
  expect screen_in(rack, 2).is_ready()

  _ = rack.reclaim()
  burn(edit rack, "FOX", today)
  expect rack.screens.map(it => "{it.design else ""} {it.ink else "blank"} {it.last_used == today}")
    == ["Fox Red false", "Fox Red true", "Fox blank true"]
  expect burn(edit rack, "FOX", today) fails Refusal.nothing_to_burn("FOX")
}

test "a burned screen replaces a torn one with no ink, as a typed one does" {
  var rack = rack_of([screen_at("A1", "Fox"), screen_at("A2", "Fox"), screen_at("A3", none)])
  update(edit rack, Screen { ..screen_in(rack, 2), ink: none, condition: :torn })
  rack.set_jobs(list_of([job_of("Fox", [(none, 156)])]))
  expect not set_of(rack, "Fox").is_complete()
  burn(edit rack, "Fox", today)
  expect set_of(rack, "Fox").is_complete()
}

test "Printed dates just the lines' screens, and leaves a hold and the other jobs" {
  var rack = rack_of([
    screen_at("A1", "Fox", condition: :worn, ink: "Red"),
    screen_at("A2", "Fox", ink: "Red"),
    screen_at("A3", "Owl", ink: "Red"),
  ])

  rack.hold("Fox", "")
  rack.set_jobs(list_of([job_of("Fox", [("Red", 156)]), job_of("Owl", [("Red", 156)])]))
  finish_printing(edit rack, "Fox", today)
  expect rack.screens.map(screen => screen.last_used == today) == [false, true, false]
  expect rack.holds.has("Fox") and rack.jobs.all.map(job => job.design) == ["Owl"]
  expect finish_printing(edit rack, "Fox", today) fails Refusal.no_such_job
}

fn slots_of(rack: Rack, design: Str) -> List<Text> {
  own = placings_of(rack).filter(it => it.design == design)
  own.map(it => it.screen.map(screen => "{screen.slot}") else "none")
}

fn shortfall_of(rack: Rack, needs: Needs) -> Int {
  tallies_of(rack, needs).sum(tally => tally.shortfall())
}

test "once nothing is short, every job can be burned and printed, in any order, where it was shown" (
  seed: u64,
) {
  needs: Needs = Map.of_pairs([(156, 1)])
  var rack = busy_rack(seed), rng = random.new(seed)
  rack.mark_all(plan_for(rack, needs).marks)

  // What the rack can't give is bought.
  for tally in tallies_of(rack, needs) {
    for _ in 0..tally.shortfall() {
      rack.add(Screen {
        ..screen_at("A{rack.screens.size + 30}", none, mesh: tally.mesh),
        ink: none,
      })
    }
  }

  shown = copy rack
  for washed in rack.reclaim() {
    design = washed.design else panic("a clean screen was washed")
    expect shown.jobs.all.all(job => job.design != design.upper_ascii())
  }

  var waiting = copy rack.jobs.all
  rng.shuffle(edit waiting)
  while waiting.last() is some(last) {
    job = copy last
    for other in waiting {
      expect slots_of(rack, other.design) == slots_of(shown, other.design)
    }

    _ = waiting.pop()

    before = copy rack
    to_burn = placings_of(shown).filter(it => it.design == job.design and it.is_to_burn)
    if not to_burn.is_empty() { burn(edit rack, job.design, today) }
    expect rack.screens.count(screen => not before.screens.has(screen)) == to_burn.size
    for it in to_burn {
      id = it.screen?.id else panic("a line has no screen")
      (was, now) = (screen_in(before, id), screen_in(rack, id))
      expect was.is_ready() and was.mesh == it.line.mesh
      expect (now.design else "").upper_ascii() == job.design
      expect (now.ink else "").upper_ascii() == (it.line.ink else "").upper_ascii()
    }

    expect slots_of(rack, job.design).sorted() == slots_of(shown, job.design).sorted()
    expect placings_of(rack).all(it => it.design != job.design or not it.is_to_burn)
    if rng.below(2) == 0 { finish_printing(edit rack, job.design, today) }
    expect shortfall_of(rack, needs) == 0
  }
}
