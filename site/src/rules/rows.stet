// The register's rows. Each is a screen, with what washing it would cost.
import fields
import time { Date }
import ./entry { is_blank_name, tidied }
import ./rack { Rack, keeps_promises }
import ./screen { Condition, Mesh, Screen, in_rack_order }
import ./sets { Standing, sets_of, standing_of }
import ./slot { Slot }

pub data Row {
  key id: Int,
  slot: Slot,
  design: Text?,
  mesh: Mesh,
  ink: Text?,
  condition: Condition,
  last_used: Date?,
  standing: Standing,
}

pub Row is fields.Fields

pub fn rows_of(rack: Rack) -> List<Row> {
  sets = sets_of(rack)
  in_rack_order(rack.screens).map(screen => Row {
    id: screen.id,
    slot: screen.slot,
    design: screen.design,
    mesh: screen.mesh,
    ink: screen.ink,
    condition: screen.condition,
    last_used: screen.last_used,
    standing: standing_of(screen, sets),
  })
}

// The cells that were typed in. The rest of `row` may be out of date, if another tab has changed
// it.
pub data RowEdit { row: Row, fields: List<Text> }

// Whether it enters an ink for a screen that it leaves with no design.
pub fn RowEdit.inks_blank_screen(self) -> Bool {
  @fields.has("ink") and @row.ink is not none and is_blank_name(@row.design)
}

// Makes the edits in turn, and stops at the first that's refused.
pub fn write_back(edit rack: Rack, edits: [RowEdit], today: Date) {
  claim keeps_promises(old rack, rack)

  for change in edits {
    invariant keeps_promises(old rack, rack)

    rack.update(edited(rack.screen(change.row.id), change, rack.screens, today))
  }
}

// A clean screen still has the date of the design that was washed off, so a new job needs its own.
fn edited(before: Screen, change: RowEdit, screens: [Screen], today: Date) -> Screen {
  spec is_new_job = before.design is none and result.design is not none
  spec given = if change.fields.has("last_used") { change.row.last_used } else { before.last_used }
  spec is_new_date = given is not none and given != before.last_used
  claim result.last_used == if is_new_job and not is_new_date { some(today) } else { given }

  // A new job never looks as old as the design that was washed off, or as if it was never printed.
  claim if is_new_job {
    result.last_used is some(day) and (day == today or day != before.last_used)
  }

  var after = tidied(change.applied_to(before), screens)
  if before.design is none and after.design is not none {
    if after.last_used is none or after.last_used == before.last_used { after.last_used = today }
  }

  after
}

fn RowEdit.applied_to(self, take screen: Screen) -> Screen {
  if @fields.has("slot") { screen.slot = @row.slot }
  if @fields.has("design") { screen.design = @row.design }
  if @fields.has("mesh") { screen.mesh = @row.mesh }
  if @fields.has("ink") { screen.ink = @row.ink }
  if @fields.has("condition") { screen.condition = @row.condition }
  if @fields.has("last_used") { screen.last_used = @row.last_used }
  screen
}
