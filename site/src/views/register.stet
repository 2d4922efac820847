// The ruled table, with a row for each screen.
import extra/data_table { FilterOption, column }
import extra/data_table/grid
import ../rules/screen { Condition }
import ../rules/sets { Standing }
import ../shop
import ./cells { Cell }

table Grouping | label: Str | field: Str {
  ungrouped    | "None"     | ""
  by_mesh      | "Mesh"     | "mesh"
  by_design    | "Design"   | "design"
}

fn columns() -> List<data_table.Column> {
  conditions = Condition.all.map(it => FilterOption { value: it.name, label: it.label })
  standings = Standing.all.map(it => FilterOption { value: it.name, label: it.label })
  [
    column("slot", "Slot", width: 92, cell_class: "slot"),
    column("design", "Design", width: 200),
    column("mesh", "Mesh", filter: true, width: 84),
    column("ink", "Ink", filter: true, width: 140),
    column("condition", "Condition", options: conditions, width: 112),
    column("last_used", "Last use", width: 124),
    column("standing", "Standing", options: standings, width: 220),
  ]
}

pub view Register() {
  var grouping = Grouping.ungrouped

  live table =
    data_table.table(shop.rows, row => "{row.id}", columns(), default_sort: "slot", is_paged: false)
  live cursor = grid.cursor(@table, can_edit: (_, _) => false, group_by: @grouping.field)

  fn mark_current_row(key: KeyEvent) {
    if @cursor.editing is not none { return }
    cell = @cursor.cell else return
    position = @cursor.lines[cell.line].position() else return
    key.prevent_default()
    if not key.repeat { shop.toggle_mark(@table.records[position].id) }
  }

  <section class="register" aria-label="Register">
    <div class="tools">
      <data_table.Search table={@table}/>
      for field in ["mesh", "ink", "condition", "standing"] {
        <data_table.Filter table={@table} field={field}/>
      }
      <label class="grouping">
        "Group by"
        <select value={edit @grouping}>
          for choice in Grouping.all { <option value={choice.name}>{choice.label}</option> }
        </select>
      </label>
    </div>
    if @table.shown_query.is_filtered() {
      <p class="filtered">
        <span>
          "Showing {@table.total else 0} of {shop.rows.size}. Sets and shortfalls still count the whole rack."
        </span>
        <button class="link" on.click={@table.show(@table.shown_query.unfiltered())}>
          "Show all"
        </button>
      </p>
    }
    <grid.Grid
      table={@table}
      cursor={@cursor}
      label="Screens"
      empty="The rack is empty."
      class="ledger pin-first"
      on.keydown.space={mark_current_row(event)}
    >
      view cell(row, field) { <Cell row={row} field={field}/> }
    </grid.Grid>
  </section>
}
