part of placing

// A line that has no screen has seen every spare one of its mesh go to an earlier line to burn.
proof fn only_a_short_mesh_runs_out(rack: Rack, placings: [Placing], at: Int) {
  spec mesh = placings[at].line.mesh

  require are_placings_of(rack, placings)
    and 0 <= at < placings.size
    and placings[at].screen is none

  claim rack.screens.count(screen => is_spare(screen, mesh))
    < placings.count(it => it.is_to_burn and it.line.mesh == mesh)

  spares = rack.screens.filter(screen => is_spare(screen, mesh))
  takers = placings[..at].filter(it => it.is_to_burn and it.line.mesh == mesh)
  prove is_well_placed(placings[at], placings[..at], rack.screens)
  prove every screen in spares, it in placings[..at] {
    if it.screen?.id == screen.id {
      it.screen == screen and it.is_to_burn and it.line.mesh == mesh
    }
  }

  prove every screen in spares {
    any it in takers { it.screen?.id == screen.id }
  }

  pigeonhole(spares, screen => some(screen.id), takers.map(it => it.screen?.id))
}

// A screen that prints a line isn't spare, and prints no other job's.
proof fn jobs_share_no_screen(rack: Rack, placings: [Placing]) {
  require are_placings_of(rack, placings)
  claim every screen in rack.screens, own in placings, other in placings {
    if prints(screen, own) {
      not is_spare(screen, other.line.mesh)
        and (other.design == own.design or not prints(screen, other))
    }
  }
}

// The screens of the `burned` job's lines now print them, and no other line has lost its own.
spec fn only_serves(before: [Screen], after: [Screen], placings: [Placing], burned: Text?) -> Bool {
  after.size == before.size and every k, was in before {
    now = after[k]
    (now.id, now.slot, now.condition) == (was.id, was.slot, was.condition)
      and every it in placings {
        if it.design == burned {
          it.screen != was or prints(now, it)
        } else {
          prints(now, it) == prints(was, it)
            and (is_spare(was, it.line.mesh) or not is_spare(now, it.line.mesh))
            and (it.screen != was or suits(now, it))
        }
      }
  }
}

spec fn is_step(before: Rack, after: Rack, was: [Placing], now: [Placing], burned: Text?) -> Bool {
  are_placings_of(before, was)
    and are_placings_of(after, now)
    and after.jobs.all == before.jobs.all
    and only_serves(before.screens, after.screens, was, burned)
    and every it in was { it.design != burned or it.screen is not none }
}

// By induction down the list, since a line only depends on what the earlier ones took.
proof fn slots_stay(
  before: Rack,
  after: Rack,
  was: [Placing],
  now: [Placing],
  burned: Text?,
  count: Int,
) {
  require is_step(before, after, was, now, burned) and 0 <= count <= was.size
  claim every at in 0..count { keeps_slot(was[at], now[at], burned) }

  if count > 0 {
    slots_stay(before, after, was, now, burned, count - 1)
    if was[count - 1].design == burned {
      burned_line_is_on_rack(before, after, was, now, burned, count - 1)
    } else {
      other_line_chooses_alike(before, after, was, now, burned, count - 1)
    }
  }
}

proof fn other_line_chooses_alike(
  before: Rack,
  after: Rack,
  was: [Placing],
  now: [Placing],
  burned: Text?,
  at: Int,
) {
  require is_step(before, after, was, now, burned) and 0 <= at < was.size
  require was[at].design != burned and every i in 0..at { keeps_slot(was[i], now[i], burned) }
  claim keeps_slot(was[at], now[at], burned)

  jobs_share_no_screen(after, now)
  it = was[at]
  prove now.size == was.size and every i, old_one in was {
    (now[i].design, now[i].line) == (old_one.design, old_one.line)
  }

  prove every screen in after.screens, i in 0..at {
    if prints(screen, it) or is_spare(screen, it.line.mesh) {
      (now[i].screen?.id == screen.id) == (was[i].screen?.id == screen.id)
    }
  }

  prove every k, screen in after.screens {
    if prints(screen, it) or is_spare(screen, it.line.mesh) {
      is_left(screen, now[..at]) == is_left(before.screens[k], was[..at])
    }
  }

  prove is_well_placed(it, was[..at], before.screens)
    and is_well_placed(now[at], now[..at], after.screens)
  prove now[at].is_to_burn == it.is_to_burn
  prove every k, screen in before.screens {
    if it.screen == screen {
      now[at].screen is some(chosen) and not is_better(after.screens[k], chosen)
    }
  }

  prove every k, screen in after.screens {
    if now[at].screen == screen {
      is_left(before.screens[k], was[..at]) and suits(before.screens[k], it)
    }
  }

  prove every k, screen in after.screens {
    if now[at].screen == screen {
      it.screen is some(chosen) and not is_better(before.screens[k], chosen)
    }
  }
}

// The job has a screen for each of the lines that are like this one, and only those can take them.
proof fn burned_line_is_on_rack(
  before: Rack,
  after: Rack,
  was: [Placing],
  now: [Placing],
  burned: Text?,
  at: Int,
) {
  require is_step(before, after, was, now, burned) and 0 <= at < was.size
  require was[at].design == burned and every i in 0..at { keeps_slot(was[i], now[i], burned) }
  claim not now[at].is_to_burn

  it = was[at]
  if now[at].is_to_burn {
    owners = was.filter(other => are_alike(other, it))
    ids = ids_taken(now[..at], it)
    prove every i, other in was {
      if owners.has(other) { ids.has(other.screen?.id) }
    } by {
      if owners.has(other) { went_to_a_like_line(before, after, was, now, burned, at, i) }
    }

    prove every other in owners { was.has(other) and other.screen is not none }
    pigeonhole(owners, other => other.screen?.id, ids)
    too_few_takers(was, now, at, it, owners, ids)
  }
}

proof fn went_to_a_like_line(
  before: Rack,
  after: Rack,
  was: [Placing],
  now: [Placing],
  burned: Text?,
  at: Int,
  owner: Int,
) {
  require is_step(before, after, was, now, burned) and 0 <= at < was.size and 0 <= owner < was.size
  require was[at].design == burned and every i in 0..at { keeps_slot(was[i], now[i], burned) }
  require now[at].is_to_burn and are_alike(was[owner], was[at])
  claim ids_taken(now[..at], was[at]).has(was[owner].screen?.id)

  jobs_share_no_screen(after, now)
  prove is_well_placed(was[owner], was[..owner], before.screens)
  prove was[owner].screen is some(own) and before.screens.has(own)
  k = before.screens.find_where(screen => was[owner].screen == screen) else return
  screen = after.screens[k]
  prove screen.id == was[owner].screen?.id and prints(screen, was[owner])
  prove (now[at].design, now[at].line) == (was[at].design, was[at].line)
  prove prints(screen, now[at]) and is_well_placed(now[at], now[..at], after.screens)
  prove not is_left(screen, now[..at])
  i = now[..at].find_where(taker => taker.screen?.id == screen.id) else return
  prove is_well_placed(now[i], now[..i], after.screens)
  prove now[i].screen == screen and now[i].design == was[i].design
  prove prints(screen, now[i]) and now[i].design == burned
  prove are_alike(now[i], was[at])
  prove now[..at].filter(other => are_alike(other, was[at])).has(now[i])
}

spec fn ids_taken(placings: [Placing], it: Placing) -> [Int?] {
  placings.filter(other => are_alike(other, it)).map(other => other.screen?.id)
}

// The like lines before one of them are too few to take a screen from every like line.
proof fn too_few_takers(
  was: [Placing],
  now: [Placing],
  at: Int,
  it: Placing,
  owners: [Placing],
  ids: [Int?],
) {
  require 0 <= at < was.size and now.size == was.size and was[at] == it
  require owners == was.filter(other => are_alike(other, it)) and ids == ids_taken(now[..at], it)
  require every i, line in was { (now[i].design, now[i].line) == (line.design, line.line) }
  claim ids.size < owners.size

  prove every n in 0..=was.size {
    was[..n].count(other => are_alike(other, it)) == now[..n].count(other => are_alike(other, it))
  }

  prove was[..at].count(other => are_alike(other, it)) < was.count(other => are_alike(other, it))
}

spec fn are_alike(a: Placing, b: Placing) -> Bool {
  a.design == b.design and a.line.mesh == b.line.mesh and names_match(a.line.ink, b.line.ink)
}

pub proof fn washing_keeps_slots(before: Rack, after: Rack, was: [Placing], now: [Placing]) {
  require are_placings_of(before, was) and are_placings_of(after, now)
  require after.jobs.all == before.jobs.all
  require after.screens
    == before.screens.map(screen => if screen.is_marked { screen.washed() } else { screen })
  claim keeps_slots(was, now, none)

  // A marked screen was spare already, and printed no line.
  prove only_serves(before.screens, after.screens, was, none)

  slots_stay(before, after, was, now, none, was.size)
}

pub proof fn burning_keeps_slots(
  before: Rack,
  after: Rack,
  was: [Placing],
  now: [Placing],
  design: Text,
) {
  require are_placings_of(before, was) and are_placings_of(after, now)
  require after.jobs.all == before.jobs.all and after.screens.size == before.screens.size
  require every it in was { it.design != design or it.screen is not none }
  require every it in was, k, screen in before.screens {
    if it.design == design and it.is_to_burn and it.screen == screen {
      carries_line(after.screens[k], screen, it)
    }
  }

  require every k, screen in before.screens {
    after.screens[k] == screen or any it in was {
      it.design == design and it.is_to_burn and it.screen == screen and screen.design is none
    }
  }

  claim keeps_slots(was, now, design)

  // The burned screens stop being spare, but no other job's line had chosen them.
  prove only_serves(before.screens, after.screens, was, design)

  slots_stay(before, after, was, now, design, was.size)
}
