// What's drawn in the register's cells.
import icons { Icon }
import locale
import ../rules/rows { Row }
import ../shop
import ./ink { Ink }
import ../wording

pub view Cell(row: Row, field: Str) {
  match field {
    "wash" => <WashCell row={row}/>
    "slot" => "{row.slot}"
    "design" => "{row.design else ""}"
    "mesh" => "{row.mesh}"
    "ink" => <Ink ink={row.ink}/>
    "condition" => <span class="condition-{row.condition.name}">{row.condition.label}</span>
    "last_used" => if row.last_used is some(day) { "{locale.date(day)}" }
    else => <StandingCell row={row}/>
  }
}

// The box isn't a tab stop, since the grid's cursor gives it the Space key.
view WashCell(row: Row) {
  <span class="margin">
    match row.standing {
      :held => <Icon name={icons.lock}/>
      :torn => <Icon name={icons.ban}/>
      :clean => <Icon name={icons.sparkles}/>
      :marked | :companion | :stray | :costly => <input
        type="checkbox"
        tabindex="-1"
        aria-label="Reclaim {row.slot}"
        checked={row.standing == :marked}
        on.change={shop.toggle_mark(row.id)}
        on.dblclick={event.stop_propagation()}
      />
    }
  </span>
}

view StandingCell(row: Row) {
  <span class="standing is-{row.standing.name}">
    <b>{row.standing.label}</b>
    if row.design is some(design) and shop.sets.get(design) is some(set) {
      " " <small>{wording.remark(row.standing, set)}</small>
    }
  </span>
}
