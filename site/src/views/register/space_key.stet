// Space marks the cursor's screen in the Wash column. In any other, the grid would take it for
// typing that replaces the cell, so there it does nothing.
import browser
import extra/data_table/grid
import ../../rules/names { is_blank_name }
import ../../rules/rows { Row }
import ../../shop
import ./shown_rows { shown_rows }

pub helper space_key(shown: shown_rows, cursor: grid.cursor<Row>) {
  pub fn mark(key: KeyEvent) {
    cell = cursor.cell else return
    if shown.field_at(cell.column) != "wash" { return }
    position = cursor.lines[cell.line].position() else return
    key.prevent_default()
    if not key.repeat { shop.toggle_mark(shown.table.records[position].id) }
  }

  // `around` has the grid in it, and so can hear a key first.
  pub fn listen(around: HTMLElement) { around.on_keydown(key => ignore(key), capture: true) }

  fn ignore(key: KeyboardEvent) {
    cell = cursor.cell else return
    if shown.field_at(cell.column) == "wash" or cursor.lines[cell.line] is :heading(_) { return }
    if is_blank_name(key.key) and key.target?.as<Element>()?.role == "grid" {
      key.prevent_default()
      key.stop_propagation()
    }
  }
}
