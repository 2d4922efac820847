// Only a screen with a design takes an ink, but one paste can give a clean screen both. The grid
// asks which cells can be edited before it pastes, when it only has the rows as they were. So:
//
// 1. While a paste could bring designs, `can_edit` opens every Ink cell.
// 2. `lets_through` stops a change that has inks for screens that it leaves with no design.
// 3. `after_paste` then pastes again with those cells closed, so that the grid's count is right.
import extra/data_table/cells { Block }
import extra/data_table/grid
import ../../rules/rows { Row, RowEdit }
import ./shown_rows { shown_rows }

pub helper ink_paste(shown: shown_rows) {
  var can_paste_design = false
  var blank_ids = Set<Int>()
  var is_pasting_again = false

  // A paste goes in from the left edge of the block that's selected.
  pub fn follow(selected: Block?) {
    @can_paste_design = selected is some(block)
      and shown.table.visible_columns[block.left..].any(column => column.field == "design")
  }

  pub fn can_edit(row: Row) -> Bool {
    if @is_pasting_again and @blank_ids.has(row.id) { return false }
    row.design is not none or @can_paste_design
  }

  pub fn lets_through(edits: [RowEdit]) -> Bool {
    @blank_ids = Set.of(edits.filter(it => it.inks_blank_screen()).map(it => it.row.id))
    @blank_ids.is_empty()
  }

  pub fn after_paste(clipboard: TextEvent, cursor: grid.cursor<Row>) {
    if @blank_ids.is_empty() or clipboard.in_text_field { return }
    @is_pasting_again = true
    cursor.paste(clipboard)
    @is_pasting_again = false
  }
}
