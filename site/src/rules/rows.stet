// The register's rows. Each is a screen, with what washing it would cost.
import fields
import time { Date }
import ./entry { tidied }
import ./names { is_blank_name, is_same_name, is_spelling_of }
import ./rack {
  Rack, are_same_screens, is_washable, keeps_entered_sizes, keeps_promises, remembers_edits,
}
import ./screen { Condition, Mesh, Screen, in_rack_order }
import ./sets { Standing, sets_of, standing_in, standing_of }
import ./slot { Slot }

// The grid's messages name a row by what its first column holds, so `wash` has the slot's name.
pub data Row {
  key id: Int,
  wash: Text,
  slot: Slot,
  design: Text?,
  mesh: Mesh,
  ink: Text?,
  condition: Condition,
  last_used: Date?,
  standing: Standing,
}

pub Row is fields.Fields

pub fn rows_of(rack: Rack) -> List<Row> {
  claim result.size == rack.screens.size
  claim every i, screen in in_rack_order(rack.screens) {
    shows(result[i], screen) and result[i].standing == standing_in(rack, screen)
  }

  sets = sets_of(rack)
  in_rack_order(rack.screens).map(screen => row_of(screen, standing_of(screen, sets)))
}

pub fn row_of(screen: Screen, standing: Standing) -> Row {
  Row {
    id: screen.id,
    wash: "{screen.slot}",
    slot: screen.slot,
    design: screen.design,
    mesh: screen.mesh,
    ink: screen.ink,
    condition: screen.condition,
    last_used: screen.last_used,
    standing,
  }
}

spec fn shows(row: Row, screen: Screen) -> Bool {
  (row.id, row.slot, row.design, row.mesh) == (screen.id, screen.slot, screen.design, screen.mesh)
    and (row.ink, row.condition, row.last_used) == (screen.ink, screen.condition, screen.last_used)
}

// The cells that were typed in. The rest of `row` may be out of date, if another tab has changed
// it.
pub data RowEdit { row: Row, fields: List<Text> }

// Whether it enters an ink for a screen that it leaves with no design.
pub fn RowEdit.inks_blank_screen(self) -> Bool {
  @fields.has("ink") and @row.ink is not none and is_blank_name(@row.design)
}

// Makes all the edits as one change, or else none of them.
pub fn write_back(edit rack: Rack, edits: [RowEdit], today: Date) {
  claim keeps_promises(old rack, rack)
  claim keeps_entered_sizes(old rack, rack)
  claim if fails { identical(rack, old rack) }
  claim changes_only(edits, (old rack).screens, rack.screens)
  claim identical(rack.holds, (old rack).holds) and identical(rack.jobs, (old rack).jobs)
  claim if succeeds {
    every design: Text { remembers_edits(old rack, rack, design) }
  }

  claim every i, was in (old rack).screens {
    now = rack.screens[i]
    now.is_marked
      == (was.is_marked
        and is_same_name(was.design, now.design)
        and is_washable(now, rack.holds, rack.jobs))
  }

  // No set is left lacking a screen that it never had.
  claim every design: Text { rack.remembered_size(design) <= (old rack).full_size(design) }

  // The grid sends one edit for each row.
  claim if succeeds and edits.all_distinct(change => change.row.id) {
    every change in edits { is_saved(change, (old rack).screens, rack.screens, today) }
  }

  claim if edits.all_distinct(change => change.row.id)
      and every change in edits { is_harmless(change, old rack) } {
    succeeds
  }

  settled = settled_designs(rack, edits)
  var screens = copy rack.screens
  for done, change in edits {
    invariant changes_only(edits[..done], rack.screens, screens)
    invariant if edits.all_distinct(it => it.row.id) {
      every made in edits[..done] { is_saved(made, rack.screens, screens, today) }
    }

    at = rack.position_of(change.row.id)
    screens[at] = edited(screens[at], change, screens, settled, today)
  }

  rack.update(screens)
}

// The rack would take a new spelling for a new set, so a set with a hold or a size to lose keeps
// its own.
fn settled_designs(rack: Rack, edits: [RowEdit]) -> List<Text> {
  ids = Set.of(edits.map(change => change.row.id))
  designs = rack.screens.filter(screen => ids.has(screen.id)).filter_map(screen => screen.design)
  designs.filter(design => rack.holds.has(design) or rack.full_size(design) > 1)
}

// No screen comes or goes, and those that have no edit stay as they were.
spec fn changes_only(edits: [RowEdit], before: [Screen], after: [Screen]) -> Bool {
  are_same_screens(before, after) and every i, was in before {
    after[i] == was or any change in edits { change.row.id == was.id }
  }
}

spec fn is_saved(change: RowEdit, before: [Screen], after: [Screen], today: Date) -> Bool {
  after.size == before.size and every i, was in before {
    if was.id == change.row.id { has_cells_of(after[i], change, was, today) }
  }
}

spec fn is_harmless(change: RowEdit, rack: Rack) -> Bool {
  not change.fields.has("slot")
    and any screen in rack.screens { screen.id == change.row.id and not rack.is_held(screen) }
}

// Each cell has what was typed in it, or else what it had, except that a design that's written on a
// clean screen is dated today.
spec fn has_cells_of(now: Screen, change: RowEdit, was: Screen, today: Date) -> Bool {
  (row, typed) = (change.row, change.fields)
  ink = if typed.has("ink") { row.ink } else { was.ink }
  date = if typed.has("last_used") { row.last_used } else { was.last_used }
  is_newly_written = was.design is none and now.design is not none
  now.id == was.id
    and now.slot == (if typed.has("slot") { row.slot } else { was.slot })
    and now.mesh == (if typed.has("mesh") { row.mesh } else { was.mesh })
    and now.condition == (if typed.has("condition") { row.condition } else { was.condition })
    and is_spelling_of(now.design, if typed.has("design") { row.design } else { was.design })
    and (if now.design is none { now.ink is none } else { is_spelling_of(now.ink, ink) })
    and now.last_used
      == if is_newly_written and (date is none or date == was.last_used) {
        some(today)
      } else {
        date
      }
}

// A clean screen still has the date of the design that was washed off, so a new one needs its own.
fn edited(
  before: Screen,
  change: RowEdit,
  screens: [Screen],
  settled: [Text],
  today: Date,
) -> Screen {
  spec is_newly_written = before.design is none and result.design is not none
  spec given = if change.fields.has("last_used") { change.row.last_used } else { before.last_used }
  spec is_new_date = given is not none and given != before.last_used
  claim result.last_used == if is_newly_written and not is_new_date { some(today) } else { given }

  // A new design never looks as old as the one that was washed off, or as if it was never printed.
  claim if is_newly_written {
    result.last_used is some(day) and (day == today or day != before.last_used)
  }

  claim has_cells_of(result, change, before, today)

  var after = tidied(change.applied_to(before), screens, settled: settled)
  if before.design is none and after.design is not none {
    if after.last_used is none or after.last_used == before.last_used { after.last_used = today }
  }

  after
}

fn RowEdit.applied_to(self, take screen: Screen) -> Screen {
  if @fields.has("slot") { screen.slot = @row.slot }
  if @fields.has("design") { screen.design = @row.design }
  if @fields.has("mesh") { screen.mesh = @row.mesh }
  if @fields.has("ink") { screen.ink = @row.ink }
  if @fields.has("condition") { screen.condition = @row.condition }
  if @fields.has("last_used") { screen.last_used = @row.last_used }
  screen
}
