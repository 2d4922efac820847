// The ruled table, with a row for each screen. Where Stet's grid doesn't act as the register needs,
// a helper in register/ makes up the difference.
import browser
import extra/data_table { FilterOption, column }
import extra/data_table/grid
import widgets/menus
import ../rules/rows { Row, RowEdit }
import ../rules/screen { Condition }
import ../rules/sets { Standing }
import ../shop
import ./cells { Cell, DesignSummary, MeshSummary }
import ./register/change_count { CountCover, change_count }
import ./register/ink_paste { ink_paste }
import ./register/shown_rows { shown_rows }
import ./register/space_key { space_key }
import ./rename_form { RenameForm }
import ./set_card { SetCard }
import ./register/steady_cursor { steady_cursor }

table Grouping | label: Str | field: Str {
  ungrouped    | "None"     | ""
  by_mesh      | "Mesh"     | "mesh"
  by_design    | "Design"   | "design"
}

fn columns() -> List<data_table.Column> {
  conditions = Condition.all.map(it => FilterOption { value: it.name, label: it.label })
  standings = Standing.all.map(it => FilterOption { value: it.name, label: it.label })
  [
    column("wash", "Wash", sortable: false, width: 52, searchable: false),
    column("slot", "Slot", width: 64, cell_class: "slot"),
    column("design", "Design", width: 166),
    column("mesh", "Mesh", filter: true, width: 72),
    column("ink", "Ink", filter: true, width: 122),
    column("condition", "Condition", options: conditions, width: 96),
    column("last_used", "Last use", width: 108),
    column("standing", "Standing", options: standings, width: 188),
    data_table.actions_column("More", width: 48),
  ]
}

pub view Register() {
  var grouping = Grouping.ungrouped
  var open_design: Text? = none
  var design_to_rename: Text? = none

  live shown = shown_rows(columns())
  live inks = ink_paste(@shown)
  live steady = steady_cursor(
    @shown,
    can_edit: (row, field) => can_edit(row, field),
    group_by: @grouping.field,
    on.edit: save(value),
    on.open: open(value),
  )

  live space = space_key(@shown, @steady.cursor)
  live count = change_count(@steady.cursor)

  // `inks` can't be made from the cursor, since the cursor asks it what can be edited.
  task follow_block {
    restart on @steady.cursor.block

    @inks.follow(@steady.cursor.block)
  }

  // Another tab can take away the set whose card is open.
  task close_card {
    run while @open_design is some(design) and not shop.sets.has(design)

    @open_design = none
  }

  // A held screen's design can be typed over, so that the rack can say why it's refused.
  fn can_edit(row: Row, field: Str) -> Bool {
    match field {
      "wash" | "standing" | "actions" => false
      "ink" => @inks.can_edit(row)
      else => true
    }
  }

  fn save(changes: [grid.Edit<Row>]) {
    edits = changes.map(change => RowEdit { row: change.after, fields: change.fields })
    is_saved = @inks.lets_through(edits) and shop.save_rows(edits)
    @count.follow(is_saved)
  }

  fn open(row: Row) {
    cell = @steady.cursor.cell else return
    match @shown.field_at(cell.column) {
      "wash" => shop.toggle_mark(row.id)
      "actions" => menus.open_menu("menu-{row.id}")
      else => @open_design = row.design
    }
  }

  fn listen_before_grid(element: HTMLElement) {
    @space.listen(element)
    @steady.listen(element)
  }

  <section class="register" aria-label="Register" on.mount={listen_before_grid(element)}>
    <div class="tools">
      // The grid's Clear filters button gives the focus to this id, and a label passes it on.
      <label id="table-search-{@shown.table.id}"><data_table.Search table={@shown.finder}/></label>
      for field in ["mesh", "ink", "condition", "standing"] {
        <data_table.Filter table={@shown.finder} field={field}/>
      }
      <label class="grouping">
        "Group by"
        <select value={edit @grouping}>
          for choice in Grouping.all { <option value={choice.name}>{choice.label}</option> }
        </select>
      </label>
    </div>
    if @shown.is_filtered {
      <p class="filtered">
        <span>
          "Showing {@shown.table.total else 0} of {shop.rows.size}. Sets and shortfalls still count the whole rack."
        </span>
        <button class="link" on.click={@shown.show_all()}>"Show all"</button>
      </p>
    }
    <CountCover count={@count}>
      <grid.Grid
        table={@shown.table}
        cursor={@steady.cursor}
        label="Screens"
        empty="The rack is empty."
        class="ledger pin-first"
        on.keydown.space={@space.mark(event)}
        on.pointerdown={@steady.press()}
        on.mousedown={@steady.after_press(event)}
        on.dblclick={@steady.after_double_click()}
        on.paste={@inks.after_paste(event, @steady.cursor)}
      >
        view cell(row, field) {
          <Cell
            row={row}
            field={field}
            on.open_set={@open_design = row.design}
            on.rename_set={@design_to_rename = row.design}
          />
        }
        view subtotal(group, field) {
          if field == "standing" {
            if @grouping == :by_mesh {
              <MeshSummary mesh={group.name}/>
            } else {
              <DesignSummary design={group.name}/>
            }
          }
        }
      </grid.Grid>
    </CountCover>
  </section>
  if @open_design is some(design) and shop.sets.get(design) is some(set) {
    <SetCard set={set} on.close={@open_design = none}/>
  }
  if @design_to_rename is some(design) {
    <RenameForm key={design} design={design} on.close={@design_to_rename = none}/>
  }
}
