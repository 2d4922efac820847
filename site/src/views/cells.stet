// What's drawn in the register's cells.
import locale
import ../rules/rows { Row }
import ../shop
import ./ink { Ink }
import ./wording

pub view Cell(row: Row, field: Str) {
  match field {
    "slot" => "{row.slot}"
    "design" => "{row.design else ""}"
    "mesh" => "{row.mesh}"
    "ink" => <Ink ink={row.ink}/>
    "condition" => <span class="condition-{row.condition.name}">{row.condition.label}</span>
    "last_used" => if row.last_used is some(day) { "{locale.date(day)}" }
    else => <StandingCell row={row}/>
  }
}

view StandingCell(row: Row) {
  <span class="standing is-{row.standing.name}">
    <b>{row.standing.label}</b>
    if row.design is some(design) and shop.sets.get(design) is some(set) {
      " " <small>{wording.remark(row.standing, set)}</small>
    }
  </span>
}
