// What's drawn in the register's cells.
import icons { Icon }
import locale
import widgets/menus
import ../rules/rows { Row }
import ../shop
import ./ink { Ink }
import ../wording

pub view Cell(row: Row, field: Str, on.open_set, on.rename_set) {
  match field {
    "wash" => <WashCell row={row}/>
    "slot" => "{row.slot}"
    "design" => if row.design is some(design) { <DesignCell design={design}/> }
    "mesh" => "{row.mesh}"
    "ink" => <Ink ink={row.ink}/>
    "condition" => <span class="condition-{row.condition.name}">{row.condition.label}</span>
    "last_used" => if row.last_used is some(day) { "{locale.date(day)}" }
    "standing" => <StandingCell row={row}/>
    else => <RowMenu row={row} on.open_set={on.open_set()} on.rename_set={on.rename_set()}/>
  }
}

view WashCell(row: Row) {
  match row.standing {
    :held => <span class="margin"><Icon name={icons.lock}/></span>
    :listed => <span class="margin"><Icon name={icons.calendar_check}/></span>
    :torn => <span class="margin"><Icon name={icons.ban}/></span>
    :clean => <span class="margin"><Icon name={icons.sparkles}/></span>
    :marked | :companion | :stray | :costly => <WashBox row={row}/>
  }
}

// The label fills the cell, since a press on a half-hidden row scrolls it, and a small box would
// slip from under the pointer. The box isn't a tab stop, since the grid gives it the Space key.
view WashBox(row: Row) {
  <label class="margin" on.dblclick={event.stop_propagation()}>
    <input
      type="checkbox"
      tabindex="-1"
      aria-label="Reclaim {row.slot}"
      checked={row.standing == :marked}
      on.change={shop.toggle_mark(row.id)}
    />
  </label>
}

// A set that can't be printed, or won't be once its marks are washed, is struck off in red.
view DesignCell(design: Str) {
  set = shop.sets.get(design) else return

  is_struck = set.hold is none and (not set.is_complete() or set.state() == :spoiled)

  <span class.struck={is_struck}>{design}</span>
}

view StandingCell(row: Row) {
  <span class="standing is-{row.standing.name}">
    <b>{row.standing.label}</b>
    if row.design is some(design) and shop.sets.get(design) is some(set) {
      " " <small>{wording.remark(row.standing, set)}</small>
    }
  </span>
}

view RowMenu(row: Row, on.open_set, on.rename_set) {
  <menus.Menu
    id="menu-{row.id}"
    class="row-menu ghost icon small"
    tabindex="-1"
    aria-label="More for {row.slot}"
  >
    view label() { <Icon name={icons.ellipsis}/> }
    <menus.MenuItem disabled={row.design is none} on.click={on.open_set()}>
      <Icon name={icons.layers}/> "Hold or release its set…"
    </menus.MenuItem>
    if row.design is not none {
      <menus.MenuItem on.click={on.rename_set()}>
        <Icon name={icons.pencil}/> "Rename its set…"
      </menus.MenuItem>
    }
    <menus.MenuItem on.click={shop.remove(row)}>
      <Icon name={icons.trash_2}/> "Remove from the rack"
    </menus.MenuItem>
  </menus.Menu>
}

// A group's heading speaks for the whole set or mesh, including the rows that a filter hides.
pub view DesignSummary(design: Str) {
  set = shop.sets.get(design) else return

  <span class="summary">
    match set.state() {
      :held => "Held. {wording.completeness(set)}"
      :listed => "Tomorrow. {wording.completeness(set)}"
      :spoiled => "Your marks break this set"
      :complete | :broken => "{wording.completeness(set)}"
    }
  </span>
}

pub view MeshSummary(mesh: Str) {
  tally = shop.tallies.first_where(it => "{it.mesh}" == mesh) else return

  <span class="summary">"{tally.need()} needed, {tally.shortfall()} short"</span>
}
