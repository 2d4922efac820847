// The sheet that the printer takes to the rack.
import icons { Icon }
import locale
import extra/data_table { column }
import widgets/dialog
import ../rules/book { PullSheet }
import ./ink { Ink }

pub view PullSheets(sheets: [PullSheet], on.close) {
  var chosen = sheets.first()?.number else 0

  <dialog.Dialog aria-label="Pull sheet" class="pull-sheet" on.close={on.close()}>
    if sheets.first_where(sheet => sheet.number == @chosen) is some(sheet) {
      <Sheet sheet={sheet}/>
    } else {
      <p>"That reclaim has been undone."</p>
    }
    <footer>
      if sheets.size > 1 {
        <select aria-label="Sheet" value={edit @chosen}>
          for sheet in sheets {
            <option value="{sheet.number}">"No. {sheet.number}, {locale.date(sheet.day)}"</option>
          }
        </select>
      }
      <button on.click={on.close()}>"Close"</button>
      <button class="primary" on.click={Window.print()}>
        <Icon name={icons.printer}/> "Print"
      </button>
    </footer>
  </dialog.Dialog>
}

// Nothing here can be sorted, since the sheet has to stay in rack order.
fn columns(sheet: PullSheet) -> List<data_table.Column> {
  [
    column("slot", "Slot", sortable: false, cell_class: "slot"),
    column("design", "Design", sortable: false, cell_class: "wrap"),
    column("ink", "Ink", sortable: false, cell_class: "wrap"),
    column("mesh", "Mesh", sortable: false),
    column(
      "purpose",
      "For",
      sortable: false,
      hidden: sheet.purposes.is_empty(),
      cell_class: "wrap",
      has_data: false,
    ),
  ]
}

view Sheet(sheet: PullSheet) {
  // One page holds every row, so that they all print.
  live whole = data_table.Query { page_size: max(1, sheet.screens.size) }
  live table = data_table.table(sheet.screens, screen => "{screen.id}", columns(sheet), @whole)

  <header>
    <h2 tabindex="-1" autofocus>"Pull sheet no. {sheet.number}"</h2>
    <p>{locale.date(sheet.day, style: :full)}</p>
  </header>
  <data_table.Table table={@table} label="Screens to pull" cards={false} class="lines">
    view cell(screen, field) {
      match field {
        "slot" => { <span class="tick-box"></span> "{screen.slot}" }
        "ink" => <Ink ink={screen.ink}/>
        "purpose" => if sheet.purposes.first_where(it => it.screen_id == screen.id) is some(it) {
          <span class="purpose">
            <b>{it.design}</b> if it.ink is some(ink) { ", {ink}" }
          </span>
        }
        else => "{@table.cell_text(screen, field)}"
      }
    }
  </data_table.Table>
  <div class="sums">
    <p><b>"{sheet.screens.size.with_noun("screen", "screens")}: "</b> {by_mesh(sheet)}</p>
    <p>
      <b>"Sets broken: "</b> if sheet.broken.is_empty() {
        "none"
      } else {
        "{sheet.broken.join(", ")}"
      }
    </p>
  </div>
}

fn by_mesh(sheet: PullSheet) -> Text {
  var counts = Map<Int, Int>()
  for mesh in sheet.screens.map(screen => screen.mesh).sorted() { counts.increment(mesh) }
  counts.map((mesh, count) => "{count} of {mesh} mesh").join(", ")
}
