import random
import time { Date }
import ./jobs { Job, JobList, Line }
import ./rack { Rack }
import ./screen { Condition, Mesh, Screen }
import ./slot { Slot }

pub const today = Date.of(2027, 3, 1) else panic("not a date")

pub fn slot_at(name: Str) -> Slot { Slot.read(name) else panic("not a slot") }

// Unless it's given one, each screen has an ink of its own.
pub fn screen_at(
  slot: Str,
  design: Text?,
  mesh: Mesh = 156,
  condition: Condition = :good,
  ink: Text? = none,
) -> Screen {
  Screen { id: 0, slot: slot_at(slot), mesh, design, condition, ink: ink else "Ink {slot}" }
}

// The screens get the ids 1, 2, 3 and so on.
pub fn rack_of(screens: [Screen]) -> Rack {
  var rack = Rack()
  for screen in screens {
    rack.add(screen) catch _ { panic("two screens share a slot") }
  }

  rack
}

pub fn job_of(design: Str, lines: [(Text?, Mesh)]) -> Job {
  Job { design, lines: lines.map(((ink, mesh)) => Line { ink, mesh }) }
}

pub fn list_of(jobs: [Job]) -> JobList {
  var list = JobList()
  for job in jobs { list = list.adding(job) }
  list
}

pub fn screen_in(rack: Rack, id: Int) -> Screen { rack.screens[rack.position_of(id)] }

pub fn update(edit rack: Rack, screen: Screen) {
  rack.update(rack.screens.map(other => if other.id == screen.id { screen } else { other }))
}

// A rack for generated tests. It has few designs and meshes, so that they often overlap.
pub data Sketch { screens: List<SketchedScreen>, held: Design? }
pub data SketchedScreen { design: Design?, mesh: Weave, condition: Condition, is_marked: Bool }
pub type Design = ant | bee | cod | doe | elk | fox

pub table Weave | mesh: Mesh {
  coarse        | 110
  medium        | 156
  fine          | 230
}

pub fn rack_from(sketch: Sketch) -> Rack {
  var rack = Rack()
  if sketch.held is some(design) { rack.hold(design.name, "") }
  for i, screen in sketch.screens {
    slot = "{Char(u8(90 - i % 26))}{i / 26 + 1}"
    rack.add(
      screen_at(
        slot,
        screen.design.map(design => "{design.name}"),
        mesh: screen.mesh.mesh,
        condition: screen.condition,
      )
    )
    if screen.is_marked
        and screen.design is not none
        and screen.design != sketch.held
        and screen.condition != :torn {
      rack.set_mark(i + 1, true)
    }
  }

  rack
}

// A rack with a past: its sets have dates, repeated and blank inks, tears, gaps, entered sizes,
// holds and marks. Unlike a sketch's, most are still complete, so a plan has a real choice to make.
pub fn used_rack(seed: u64, designs: Int, screens: Int) -> Rack {
  inks: List<Text?> = [none, "Red", "Blue"]
  var rng = random.new(seed), rack = Rack()
  for i in 0..screens {
    design = "Design {rng.below(designs)}"
    rack.add(Screen {
      ..screen_at(
        "{Char(u8(90 - i % 26))}{i / 26 + 1}",
        design,
        mesh: Weave.all[rng.below(3)].mesh,
      ),
      ink: inks[rng.below(3)],
      last_used: if rng.below(4) == 0 {
        none
      } else {
        Date.of(years[rng.below(4)], 1, 1 + rng.below(5))
      },
    })

    screen = copy rack.screens[rng.below(rack.screens.size)]
    match rng.below(30) {
      0 | 1 => update(edit rack, Screen { ..screen, condition: :torn })
      2 if not rack.is_held(screen) => rack.remove(screen.id)
      3 if not rack.is_held(screen) => update(edit rack, screen.washed())
      4 => rack.mark_all([screen.id])
      5 => _ = rack.reclaim()
      6 => rack.set_full_size(design, 1 + rng.below(5))
      7 => rack.hold(design, "")
      8..=14 => update(edit rack, Screen { ..screen, condition: :worn })
      else => {}
    }
  }

  rack
}

// A used rack with clean and marked screens, and up to three jobs. Those may be reprints or new,
// and their names aren't spelled as the rack's are.
pub fn busy_rack(seed: u64) -> Rack {
  inks: List<Text?> = [none, "RED", "blue"]
  var rng = random.new(seed), rack = used_rack(seed, 6, 30), jobs = List<Job>()
  for _ in 0..2 {
    _ = rack.reclaim()
    rack.mark_all(rack.screens.filter(_ => rng.below(5) == 0).map(screen => screen.id))
  }

  for number in Set.of(List.filled_by(3, _ => rng.below(8))) {
    lines = List.filled_by(1 + rng.below(4), _ => Line {
      ink: inks[rng.below(3)],
      mesh: Weave.all[rng.below(3)].mesh,
    })

    jobs.push(Job { design: "DESIGN {number}", lines })
  }

  rack.set_jobs(list_of(jobs))
  rack
}

// A year can be mistyped.
const years = [1926, 2025, 2026, 9026]
