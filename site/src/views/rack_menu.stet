// Backs up the register, or puts another rack in its place.
import browser
import icons { Icon }
import json
import uploads
import widgets/dialog
import widgets/menus
import widgets/toasts
import ../journal
import ../rules/jobs { JobList }
import ../rules/rack { Rack }
import ../rules/sample

pub view RackMenu() {
  var is_restoring = false

  fn take_files(files: [File]) {
    restore(files.first() else return)
    @is_restoring = false
  }

  <menus.Menu class="ghost icon" aria-label="More">
    view label() { <Icon name={icons.ellipsis_vertical}/> }
    <menus.MenuItem on.click={download()}>"Download a backup"</menus.MenuItem>
    <menus.MenuItem on.click={@is_restoring = true}>"Restore a backup…"</menus.MenuItem>
    <menus.MenuItem on.click={offer(Rack(), "an empty rack")}>
      "Start an empty rack…"
    </menus.MenuItem>
    <menus.MenuItem on.click={offer(sample.crowded_rack(journal.today()), "the sample rack")}>
      "Bring back the sample rack…"
    </menus.MenuItem>
  </menus.Menu>
  if @is_restoring {
    <dialog.Dialog aria-label="Restore a backup" on.close={@is_restoring = false}>
      <h2>"Restore a backup"</h2>
      <uploads.DropZone class="empty" on.files={take_files(value)}>
        <p>"Drop the file here."</p>
        <uploads.FileButton accept=".json" on.files={take_files(value)}>
          "Choose a file"
        </uploads.FileButton>
      </uploads.DropZone>
      <footer><button on.click={@is_restoring = false}>"Cancel"</button></footer>
    </dialog.Dialog>
  }
}

// A backup leaves out tomorrow's jobs.
fn download() {
  var rack = copy journal.book.rack
  rack.set_jobs(JobList())
  Files.download(File([json.encode(rack)], "screen-rack-{journal.today()}.json"))
}

action restore(file: File) {
  queue if running

  text = await Files.read_text(file) else ""
  if json.try_decode<Rack>(text) is some(rack) and not rack.screens.is_empty() {
    offer(rack, "a backup of {rack.screens.size.with_noun("screen", "screens")}")
  } else {
    toasts.show("There's no rack in that file.", kind: :error)
  }
}

action offer(rack: Rack, name: Text) {
  skip if running

  detail = "Every screen and hold in this register will go. Undo brings them back until the page is closed or reloaded, or another tab changes the rack."
  if await dialog.confirm(
    "Switch to {name}?",
    detail: detail,
    accept: "Switch",
    is_destructive: true,
  ) {
    switch_to(rack, name)
  }
}

fn switch_to(rack: Rack, name: Str) { journal.write(journal.book.switched(rack, name)) }
