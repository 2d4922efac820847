// The form that adds a job to the list, or edits one.
import icons { Icon }
import widgets/dialog
import ../rules/jobs { Job, JobEntry, LineEntry, entries_for }
import ../rules/reprint { reprint_of }
import ../shop
import ../wording
import ./design_picker { DesignPicker }
import ./refusable_form { RefusableForm }

pub view JobForm(job: Job?, on.close) {
  var design = job?.design else ""
  var lines: List<LineEntry> = if job is some(listed) {
    entries_for(listed.lines)
  } else {
    [LineEntry {}]
  }

  live entry = JobEntry { design: @design, lines: @lines }
  live reprint = reprint_of(shop.rack, @design)
  live offered: List<LineEntry> = if @reprint is some(set) {
    entries_for(set.lines)
  } else {
    [LineEntry {}]
  }

  // A new job's lines follow its name until they're changed.
  fn name(typed: Text) {
    is_untouched = job is none and @lines == @offered
    @design = typed
    if is_untouched { @lines = @offered }
  }

  <dialog.AlertDialog aria-label="Job" class="job-form" on.close={on.close()}>
    <h2>
      if job is none { "Add a job" } else { "Edit the job" }
    </h2>
    <RefusableForm
      typed={@entry}
      save={() => shop.save_job(@entry, job?.design)}
      save_label="Save the job"
      on.close={on.close()}
    >
      <label>
        "Design to print"
        <DesignPicker typed={@design} offers_typed_name={false} on.name={name(value)}/>
      </label>
      <LineFields lines={edit @lines}/>
      if @reprint is some(set) {
        <p class="offer">
          if @lines.size < set.size {
            <span class="warning" role="status">
              {wording.missing_lines(set.size, @lines.size)}
            </span>
          }
          if @lines != @offered {
            <button type="button" class="link" on.click={@lines = @offered}>
              "Use the rack's lines"
            </button>
          }
        </p>
      }
    </RefusableForm>
  </dialog.AlertDialog>
}

view LineFields(edit lines: List<LineEntry>) {
  fn add_line() {
    @lines.push(LineEntry {})
    Window.focus("ink-{@lines.size - 1}")
  }

  fn remove_line(at: Int) {
    _ = @lines.remove(at)
    Window.focus("add-line")
  }

  <div class="line-fields">
    if not @lines.is_empty() { <span>"Ink"</span> <span>"Mesh"</span> }
    for at, _ in @lines key at {
      <input
        id="ink-{at}"
        class="ink"
        aria-label="Ink of line {at + 1}"
        value={edit @lines[at].ink}
      />
      <input aria-label="Mesh of line {at + 1}" inputmode="numeric" value={edit @lines[at].mesh}/>
      <button
        type="button"
        class="ghost icon"
        aria-label="Remove line {at + 1}"
        on.click={remove_line(at)}
      >
        <Icon name={icons.x}/>
      </button>
    }
    <button type="button" id="add-line" class="add small" on.click={add_line()}>
      <Icon name={icons.plus}/> "Add line"
    </button>
  </div>
}
