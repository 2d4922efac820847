// Burning a job's screens, and printing it.
import time { Date }
import ./names { is_spelling_of, names_match }
import ./placing {
  Placing, are_placings_of, burning_keeps_slots, carries_line, keeps_slots, placings_of,
}
import ./rack { Rack, keeps_entered_sizes, keeps_promises }
import ./refusal { Refusal }
import ./rows { Row, RowEdit, row_of, write_back }
import ./screen { Screen }

// Writes the job on the screens that its lines to burn were given, or else on none of them.
pub fn burn(edit rack: Rack, design: Str, today: Date) {
  spec lines = placings_of(old rack).filter(it => it.design == design and it.is_to_burn)
  claim succeeds
    == (lines.size > 0 and every it in lines { it.screen is some(own) and not own.is_marked })
  claim if fails { identical(rack, old rack) }
  claim rack.screens.size == (old rack).screens.size
  claim if succeeds {
    every it in lines, i, was in (old rack).screens {
      if it.screen == was {
        carries_line(rack.screens[i], was, it) and rack.screens[i].last_used == today
      }
    }
  }

  // It writes only on sound, clean screens of the right mesh, each of which one line was given.
  claim every i, was in (old rack).screens {
    rack.screens[i] == was
      or (was.condition != :torn
        and was.design is none
        and any it in lines { it.screen == was and it.line.mesh == was.mesh })
  }

  // The job is then all on the rack, and the others can still be burned where they were shown.
  claim every shown: List<Placing> {
    if succeeds and are_placings_of(rack, shown) {
      keeps_slots(placings_of(old rack), shown, design)
    }
  }

  claim identical(rack.holds, (old rack).holds) and identical(rack.jobs, (old rack).jobs)
  claim keeps_promises(old rack, rack) and keeps_entered_sizes(old rack, rack)

  placings = placings_of(rack)
  to_burn = placings.filter(it => it.design == design and it.is_to_burn)
  if to_burn.is_empty() { fail Refusal.nothing_to_burn(design) }
  edits = edits_for(to_burn)
  prove every it in to_burn {
    it.screen is some(own)
      and rack.screens.has(own)
      and own.is_ready()
      and own.mesh == it.line.mesh
      and is_spelling_of(it.design, it.design)
      and is_spelling_of(it.line.ink, it.line.ink)
  }

  prove to_burn.all_distinct(it => it.screen?.id)
  prove edits.all_distinct(change => change.row.id)
  prove every change in edits {
    any it in to_burn { types_in(change, it) }
  }

  prove every it in to_burn {
    any change in edits { types_in(change, it) }
  }

  write_back(edit rack, edits, today)
  prove every it in to_burn, i, was in (old rack).screens {
    if it.screen == was { is_spelling_of(rack.screens[i].design, it.design) }
  }

  prove every it in to_burn, i, was in (old rack).screens {
    if it.screen == was { is_spelling_of(rack.screens[i].ink, it.line.ink) }
  }

  prove every it in to_burn, i, was in (old rack).screens {
    if it.screen == was {
      names_match(rack.screens[i].design, it.design)
        and names_match(rack.screens[i].ink, it.line.ink)
    }
  }

  prove every it in to_burn, i, was in (old rack).screens {
    if it.screen == was { carries_line(rack.screens[i], was, it) }
  }

  prove every i, was in (old rack).screens {
    rack.screens[i] == was or any it in to_burn { it.screen == was }
  }

  prove every it in placings { it.design != design or it.screen is not none }
  prove every shown: List<Placing> {
    if are_placings_of(rack, shown) { keeps_slots(placings, shown, design) }
  } by {
    burning_keeps_slots(old rack, rack, placings, shown, design)
  }
}

// What the printer would have typed.
fn edits_for(to_burn: [Placing]) -> List<RowEdit> {
  claim succeeds == every it in to_burn { it.screen is some(own) and not own.is_marked }
  claim if succeeds {
    result.size == to_burn.size and every at, it in to_burn { types_in(result[at], it) }
  }

  var edits = List<RowEdit>()
  for it in to_burn {
    screen = it.screen else fail Refusal.line_lacks_screen(it.design, it.line)
    if screen.is_marked { fail Refusal.unwashed(screen.slot) }
    row = Row { ..row_of(screen, :clean), design: it.design, ink: it.line.ink }
    edits.push(RowEdit { row, fields: ["design", "ink"] })
  }

  edits
}

spec fn types_in(change: RowEdit, it: Placing) -> Bool {
  it.screen is some(screen)
    and not screen.is_marked
    and (change.row.id, change.row.design, change.row.ink)
      == (screen.id, some(it.design), it.line.ink)
    and every field: Text {
      change.fields.has(field) == (field == "design" or field == "ink")
    }
}

// Dates the screens of the job's lines, and takes it off the list.
pub fn finish_printing(edit rack: Rack, design: Str, today: Date) {
  spec lines = placings_of(old rack).filter(it => it.design == design)
  claim succeeds == (lines.size > 0 and every it in lines { not it.is_to_burn })
  claim if fails { identical(rack, old rack) }
  claim if succeeds {
    rack.jobs.all == (old rack).jobs.all.filter(job => job.design != design)
  }

  claim rack.screens.size == (old rack).screens.size
  claim if succeeds {
    every i, was in (old rack).screens {
      is_used = any it in lines { it.screen == was }
      rack.screens[i] == if is_used { Screen { ..was, last_used: today } } else { was }
    }
  }

  claim identical(rack.holds, (old rack).holds)
  claim keeps_promises(old rack, rack)

  own = placings_of(rack).filter(it => it.design == design)
  if own.is_empty() { fail Refusal.no_such_job }
  if own.any(it => it.is_to_burn) { fail Refusal.still_to_burn(design) }
  rack.update(rack.screens.map(screen => {
    if own.any(it => it.screen == screen) { Screen { ..screen, last_used: today } } else { screen }
  }))

  rack.set_jobs(rack.jobs.without(design))
}
