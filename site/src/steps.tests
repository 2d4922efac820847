// What the page tests have in common. They start from the sample rack, on March 1, 2027.
import test_tabs { BrowserTab, css, in_row, open_tab }

pub fn slots_shown(tab: BrowserTab) -> List<Text> { tab.texts(css(".ledger tbody .slot")) }

pub fn row_text(tab: BrowserTab, slot: Str) -> Text {
  tab.texts(css(".ledger tbody tr")).first_where(text => text.starts_with(slot)) else ""
}

// The grid only draws the rows that are in view, so this searches for the slot, and then shows all.
pub fn row_found(tab: BrowserTab, slot: Str) -> Text {
  tab.type("Search", slot)
  text = row_text(tab, slot)
  tab.click("Show all")
  text
}

pub fn filter_by(tab: BrowserTab, column: Str, choice: Str) {
  tab.click("Filter by {column}")
  tab.click(css("[role=menuitemcheckbox], label", showing: choice))
  tab.press("escape")
}

// These are for 110, 156, 200, 230 and 305 mesh.
pub fn shortfalls(tab: BrowserTab) -> List<Text> { tab.texts(css(".need output")) }

pub const opening_shortfalls: List<Text> = ["4 short", "6 short", "2 short", "4 short", "1 short"]

// How many screens are marked, how many are still short, and how many sets are broken.
pub fn totals(tab: BrowserTab) -> List<Text> { tab.texts(css(".totals dd")) }

pub fn reclaim(tab: BrowserTab, slots: [Str]) {
  for slot in slots { tab.click("Reclaim {slot}") }
  tab.click("Confirm reclaim")
}

pub fn open_after_reclaiming(slots: [Str]) -> BrowserTab {
  tab = open_tab("/")
  reclaim(tab, slots)
  tab.click("Close")
  tab
}

pub fn enter_need(tab: BrowserTab, mesh: Int, typed: Str) {
  tab.type("{mesh} mesh", typed)
  tab.press("tab")
}

pub fn clear_needs(tab: BrowserTab) {
  for mesh in [110, 156, 200, 230, 305] { enter_need(tab, mesh, "") }
}

// Chooses from the menu at the top right.
pub fn choose(tab: BrowserTab, item: Str) {
  tab.click("More")
  tab.click(item)
}

pub fn open_backup(tab: BrowserTab, contents: [u8]) {
  tab.add_file("rack.json", "application/json", contents)
  choose(tab, "Restore a backup…")
  tab.drop_files(css(".drop-zone"), ["rack.json"])
}

pub fn begin_screen(tab: BrowserTab, slot: Str, mesh: Str) {
  tab.click("Add screen")
  tab.type("Rack slot", slot)
  tab.type("Mesh count", mesh)
}

pub fn add_screen(tab: BrowserTab, slot: Str, mesh: Int, design: Text? = none) {
  begin_screen(tab, slot, "{mesh}")
  if design is some(name) { tab.type("Design on it", name) }
  tab.click("Add to the rack")
}

pub type Column = wash | slot | design | mesh | ink | condition | last_use | standing

pub fn cell(slot: Str, column: Column) -> Text {
  in_row(slot, css("tbody tr > :nth-child({Int(column) + 1})"))
}

pub fn cell_editor() -> Text { css(".ledger :is(input:not([type=checkbox]), select)") }

pub fn cursor_slot(tab: BrowserTab) -> Text {
  id = tab.attribute(css("[role=grid]"), "aria-activedescendant") else ""
  tab.texts(css("tr:has([id='{id}']) .slot")).join("")
}

pub fn edit_cell(tab: BrowserTab, slot: Str, column: Column, typed: Str) {
  tab.double_click(cell(slot, column))
  tab.type(cell_editor(), typed)
  tab.press("enter")
}

// A bar separates the cells of each row.
pub fn paste_at(tab: BrowserTab, slot: Str, column: Column, rows: [Str]) {
  tab.click(cell(slot, column))
  tab.paste(css("[role=grid]"), rows.join("\n").replace("|", "\t"))
}

pub fn begin_rename(tab: BrowserTab, slot: Str) {
  tab.click("More for {slot}")
  tab.click("Rename its set…")
}

pub fn rename(tab: BrowserTab, slot: Str, typed: Str) {
  begin_rename(tab, slot)
  tab.type("New name", typed)
  tab.click("Save the name")
}

// What the grid says that it has just done.
pub fn news(tab: BrowserTab) -> Text { tab.texts(css(".register [role=status]")).join("") }

// Fills in the form for a design that isn't in the rack. A bar separates each ink from its mesh.
pub fn begin_job(tab: BrowserTab, design: Str, lines: [Str]) {
  tab.click("Add job")
  tab.type("Design to print", design)
  if lines.is_empty() { tab.click("Remove line 1") }
  for at, line in lines {
    if at > 0 { tab.click("Add line") }
    (ink, mesh) = line.cut('|')
    tab.type("Ink of line {at + 1}", ink)
    tab.type("Mesh of line {at + 1}", mesh else "")
  }
}

pub fn add_job(tab: BrowserTab, design: Str, lines: [Str]) {
  begin_job(tab, design, lines)
  tab.click("Save the job")
}

// Lists a design that's in the rack, with the lines that are offered.
pub fn add_reprint(tab: BrowserTab, design: Str) {
  tab.click("Add job")
  tab.type("Design to print", design)
  tab.click("Save the job")
}

pub fn jobs_shown(tab: BrowserTab) -> List<Text> { tab.texts(css("tbody .job-design")) }

pub fn lines_shown(tab: BrowserTab, design: Str) -> List<Text> {
  tab.texts(css("[aria-label=\"Lines of {design}\"] li"))
}
