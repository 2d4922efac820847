// Which screen serves each line of tomorrow's jobs. It's worked out afresh, and never saved.
import ./jobs { Job, Line }
import ./names { is_same_name, names_match }
import ./rack { Rack }
import ./screen { Mesh, Screen }

part proofs/placing

// A line that's on the rack always has a screen. One that's to burn has none if its mesh is short.
pub data Placing { design: Text, line: Line, is_to_burn: Bool, screen: Screen? }

// A placing for each line of each job, in list order.
pub fn placings_of(rack: Rack) -> List<Placing> {
  spec lines = all_lines(rack.jobs.all)
  claim are_placings_of(rack, result)

  // A line only goes without a screen if its mesh is short.
  claim every it in result {
    if it.screen is none {
      rack.screens.count(screen => is_spare(screen, it.line.mesh))
        < result.count(other => other.is_to_burn and other.line.mesh == it.line.mesh)
    }
  }

  listed = rack.screens.filter(it => it.is_sound() and rack.jobs.lists(it.design))
  spare = rack.screens.filter(it => it.is_ready() or it.is_marked)
  prove every screen in rack.screens {
    listed.has(screen) == (screen.is_sound() and rack.jobs.has_job_for(screen.design))
  }

  var placings = List<Placing>(), taken = Set<Int>()
  for done, (design, line) in lines_of(rack.jobs.all) {
    invariant placings.size == done and done <= lines.size
    invariant every at, it in placings { (it.design, it.line) == lines[at] }
    invariant every at, it in placings { is_well_placed(it, placings[..at], rack.screens) }
    invariant every id: Int {
      taken.has(id) == any it in placings { it.screen?.id == id }
    }

    placing = placed(design, line, listed, spare, taken)
    prove rack.jobs.has_job_for(design)
    prove every screen in rack.screens {
      if prints(screen, placing) { listed.has(screen) }
    }

    prove every screen in rack.screens { is_left(screen, placings) == not taken.has(screen.id) }
    prove every screen in rack.screens {
      is_spare(screen, line.mesh) == (spare.has(screen) and screen.mesh == line.mesh)
    }

    prove is_well_placed(placing, placings, rack.screens)
    if placing.screen is some(chosen) { taken.add(chosen.id) }
    placings.push(placing)
  }

  prove placings.size == lines.size
  prove every it in placings {
    any job in rack.jobs.all { job.design == it.design and job.lines.has(it.line) }
  }

  prove every it in placings {
    if it.screen is some(screen) { suits(screen, it) } else { it.is_to_burn }
  }

  prove every at, it in placings, i in 0..at {
    it.screen is none or placings[i].screen?.id != it.screen?.id
  }

  prove are_placings_of(rack, placings)
  prove every at, it in placings {
    if it.screen is none {
      rack.screens.count(screen => is_spare(screen, it.line.mesh))
        < placings.count(other => other.is_to_burn and other.line.mesh == it.line.mesh)
    }
  } by {
    if it.screen is none { only_a_short_mesh_runs_out(rack, placings, at) }
  }

  placings
}

fn placed(design: Str, line: Line, listed: [Screen], spare: [Screen], taken: Set<Int>) -> Placing {
  proved require every screen in listed { screen.is_sound() }
  proved require every screen in spare { screen.is_sound() }
  claim result.design == design and result.line == line
  claim result.is_to_burn
    == not any screen in listed { not taken.has(screen.id) and prints(screen, result) }
  claim match result.screen {
    some(chosen) => not taken.has(chosen.id)
      and chosen.mesh == line.mesh
      and if result.is_to_burn {
        spare.has(chosen)
      } else {
        listed.has(chosen) and prints(chosen, result)
      }
    none => result.is_to_burn
  }

  claim every screen in listed {
    if not taken.has(screen.id) and prints(screen, result) {
      result.screen is some(chosen) and not is_better(screen, chosen)
    }
  }

  claim every screen in spare {
    if result.is_to_burn and not taken.has(screen.id) and screen.mesh == line.mesh {
      result.screen is some(chosen) and not is_better(screen, chosen)
    }
  }

  own = listed.filter(it => {
    it.mesh == line.mesh
      and not taken.has(it.id)
      and is_same_name(it.design, design)
      and is_same_name(it.ink, line.ink)
  })

  if not own.is_empty() {
    return Placing { design, line, is_to_burn: false, screen: best_of(own) }
  }

  free = spare.filter(it => it.mesh == line.mesh and not taken.has(it.id))
  Placing { design, line, is_to_burn: true, screen: best_of(free) }
}

fn lines_of(jobs: [Job]) -> List<(Text, Line)> {
  claim result == all_lines(jobs)

  jobs.flat_map(job => job.lines.map(line => (job.design, line)))
}

fn best_of(screens: [Screen]) -> Screen? {
  claim (result is none) == screens.is_empty()
  claim if result is some(best) {
    screens.has(best) and every other in screens {
      other.condition == :torn or best.condition == :torn or not is_better(other, best)
    }
  }

  screens.min_by(screen => (screen.condition != :good, screen.slot.position()))
}

spec fn all_lines(jobs: [Job]) -> [(Text, Line)] {
  jobs.flat_map(job => job.lines.map(line => (job.design, line)))
}

pub spec fn are_placings_of(rack: Rack, placings: [Placing]) -> Bool {
  lines = all_lines(rack.jobs.all)
  placings.size == lines.size and every at, it in placings {
    (it.design, it.line) == lines[at]
      and (any job in rack.jobs.all { job.design == it.design and job.lines.has(it.line) })
      and is_well_placed(it, placings[..at], rack.screens)
      and (if it.screen is some(screen) { suits(screen, it) } else { it.is_to_burn })
      // A screen serves one line at most.
      and every i, other in placings {
        i == at or it.screen is none or other.screen?.id != it.screen?.id
      }
  }
}

// The lines of the `burned` job are on the rack, and every other line shows the slot that it did.
pub spec fn keeps_slots(before: [Placing], after: [Placing], burned: Text?) -> Bool {
  after.size == before.size and every at, was in before { keeps_slot(was, after[at], burned) }
}

spec fn keeps_slot(was: Placing, now: Placing, burned: Text?) -> Bool {
  if was.design == burned { return not now.is_to_burn }
  now.is_to_burn == was.is_to_burn and now.screen?.slot == was.screen?.slot
}

// A screen has been given a line's design and ink, and is otherwise as it was, but for its date.
pub spec fn carries_line(now: Screen, was: Screen, it: Placing) -> Bool {
  now == Screen { ..was, design: now.design, ink: now.ink, last_used: now.last_used }
    and names_match(now.design, it.design)
    and names_match(now.ink, it.line.ink)
}

// A line takes the best screen that suits it, of those that the earlier lines have left.
pub spec fn is_well_placed(it: Placing, earlier: [Placing], screens: [Screen]) -> Bool {
  is_on_rack = any screen in screens { is_left(screen, earlier) and prints(screen, it) }
  it.is_to_burn == not is_on_rack and match it.screen {
    some(chosen) => screens.has(chosen)
      and is_left(chosen, earlier)
      and suits(chosen, it)
      and every screen in screens {
        if is_left(screen, earlier) and suits(screen, it) { not is_better(screen, chosen) }
      }
    none => every screen in screens { not (is_left(screen, earlier) and suits(screen, it)) }
  }
}

spec fn is_left(screen: Screen, earlier: [Placing]) -> Bool {
  every other in earlier { other.screen?.id != screen.id }
}

spec fn suits(screen: Screen, it: Placing) -> Bool {
  if it.is_to_burn { is_spare(screen, it.line.mesh) } else { prints(screen, it) }
}

spec fn prints(screen: Screen, it: Placing) -> Bool {
  screen.condition != :torn
    and screen.mesh == it.line.mesh
    and names_match(screen.design, it.design)
    and names_match(screen.ink, it.line.ink)
}

spec fn is_spare(screen: Screen, mesh: Mesh) -> Bool {
  screen.mesh == mesh and screen.condition != :torn and (screen.design is none or screen.is_marked)
}

// Good comes before Worn, and then it's rack order.
spec fn is_better(a: Screen, b: Screen) -> Bool {
  if a.condition != b.condition { return a.condition == :good }
  a.slot.bay < b.slot.bay or (a.slot.bay == b.slot.bay and a.slot.number < b.slot.number)
}

pub fn count_to_burn(placings: [Placing], mesh: Mesh) -> Size {
  placings.count(it => it.is_to_burn and it.line.mesh == mesh)
}
