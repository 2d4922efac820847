// Which rows the register shows.
import extra/data_table { Column, Query }
import ../../rules/rows { Row }
import ../../shop

// A table can't show a row that its query leaves out, so there are two. `finder` has the search and
// the filters, and `table` has the order, with the rows that are found or `kept`.
pub helper shown_rows(columns: [Column]) {
  var query = Query {}
  var sort = ""
  pub var kept = Set<Int>()

  pub live finder = data_table.table(
    shop.rows,
    row => "{row.id}",
    columns,
    @query,
    is_paged: false,
    on.query: find(value),
  )

  pub live is_filtered = @finder.shown_query.is_filtered()
  pub live found = Set.of(@finder.matching_rows().map(row => row.id))

  live rows: List<Row> = if @is_filtered {
    shop.rows.filter(row => @found.has(row.id) or @kept.has(row.id))
  } else {
    shop.rows
  }

  // The table has these as a filter of its own. Then it doesn't take no results for an empty rack,
  // and its cursor starts again when they change.
  live sought: Text = if @is_filtered { "({@query.search}) ({@query.filter})" } else { "" }

  pub live table = data_table.table(
    @rows,
    row => "{row.id}",
    columns,
    Query { sort: @sort }.with_filter_value("sought", @sought),
    default_sort: "slot",
    is_paged: false,
    own_filters: ["sought"],
    on.query: arrange(value),
  )

  fn find(next: Query) {
    @query = next
    @kept = Set()
    @table.show(@table.shown_query)  // This scrolls it to its top.
  }

  fn arrange(next: Query) {
    @sort = copy next.sort
    if @is_filtered and not next.is_filtered() { show_all() }
  }

  pub fn field_at(column: Size) -> Text { @table.visible_columns[column].field }

  pub fn show_all() { find(Query {}) }

  pub fn keep(ids: Set<Int>) { @kept = ids }
}
