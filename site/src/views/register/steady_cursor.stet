// Keeps the cursor on the screen that it was put on, when an edit would move its row or hide it, or
// a mouse press would scroll it.
import browser
import extra/data_table/cells { Cell }
import extra/data_table/grid
import ../../rules/rows { Row }
import ./shown_rows { shown_rows }

data Place { id: Int, column: Size }

pub helper steady_cursor(
  shown: shown_rows,
  can_edit: fn(Row, Text) -> Bool,
  group_by: Str,
  on.edit: List<grid.Edit<Row>>,
  on.open: Row,
) {
  // The row that was last typed in, until the cursor leaves it.
  var typed_id: Int? = none
  var have_rows_moved = false

  // Where a double click began, if rows may have moved or gone since.
  var first_press: Place? = none

  pub live cursor = grid.cursor(
    shown.table,
    can_edit: (row, field) => can_edit(row, field),
    group_by: group_by,
    on.edit: save(value),
    on.open: on.open(value),
  )

  live place: Place? = place_of(@cursor.cell)

  // A row that went during a press would bring another under the pointer, so none goes until it
  // ends.
  task let_rows_go {
    run while not press.running
    restart on @place?.id, shown.kept, @cursor.editing is none

    if @place?.id != @typed_id { @typed_id = none }
    shown.keep(if @place is some(at) and has_to_stay(at.id) { Set.of([at.id]) } else { Set() })
  }

  // An edit can also hide the row that it ends on, by changing that row's standing.
  fn has_to_stay(id: Int) -> Bool {
    @cursor.editing?.record.id == id
      or (shown.kept.has(id) and (id == @typed_id or not shown.found.has(id)))
  }

  // No row goes at once, since the grid may be about to move the cursor to it.
  fn save(changes: List<grid.Edit<Row>>) {
    (before, old_order) = (copy @place, order())
    @typed_id = before?.id
    shown.keep(Set.of(shown.table.records.map(row => row.id)))
    on.edit(changes)
    if before is some(at) { return_to(at) }
    @have_rows_moved = order() != old_order
  }

  // `around` has the grid in it, and so can hear a press first.
  pub fn listen(around: HTMLElement) {
    around.on_mousedown(mouse => focus_in_place(mouse), capture: true)
  }

  pub action press() {
    restart if running

    @have_rows_moved = false
    await Window.wait_for(["mouseup", "pointercancel", "contextmenu", "keydown"])
  }

  // The grid has heard this press already. If the rows have moved under the pointer, it takes a
  // slight drag, or the second half of a double click, to be for another row.
  pub fn after_press(mouse: PointerEvent) {
    if @have_rows_moved { @cursor.end_drag() }
    if mouse.click_count < 2 {
      @first_press = if shown.kept.keys().any(id => id != @place?.id) { copy @place } else { none }
    } else if @first_press is some(at) and @cursor.editing is none {
      mouse.prevent_default()
      @cursor.end_drag()
      return_to(at)
    }
  }

  // If there are now fewer rows, there may be no cell to hear it.
  pub fn after_double_click() {
    if @first_press is not none and @cursor.editing is none { _ = @cursor.begin() }
  }

  fn order() -> List<Text> { @cursor.lines.map(line => @cursor.key_of(line)) }

  fn return_to(target: Place) {
    if @place?.id == target.id { return }
    position = shown.table.records.find_where(row => row.id == target.id) else return
    if @cursor.groups.first_where(it => it.is_folded and it.positions.has(position))
        is some(group) {
      @cursor.set_folded(group, false)
    }

    line = @cursor.lines.find_where(it => it.position() == position) else return
    @cursor.go_to(Cell { line, column: target.column })
  }

  fn place_of(cell: Cell?) -> Place? {
    at = try cell
    Place { id: shown.table.records[try @cursor.lines[at.line].position()].id, column: at.column }
  }
}

// When the grid takes the focus itself, it scrolls into view, and another row comes under the
// pointer.
fn focus_in_place(mouse: MouseEvent) {
  target = mouse.target?.as<Element>() else return
  if target.closest("tbody") is none or target.closest("[popover], tbody :focus") is not none {
    return
  }

  whole = target.closest("[role=grid]")?.as<HTMLElement>() else return
  whole.focus(prevent_scroll: true)
}
