// The form that adds a job to the list, or edits one.
import icons { Icon }
import text_search
import widgets/combobox
import widgets/dialog
import ../rules/jobs { Job, JobEntry, LineEntry, entries_for }
import ../rules/names { is_same_name }
import ../rules/reprint { reprint_of }
import ../shop
import ../wording

pub view JobForm(job: Job?, on.close) {
  var design = job?.design else ""
  var lines: List<LineEntry> = if job is some(listed) {
    entries_for(listed.lines)
  } else {
    [LineEntry {}]
  }

  var problem: Text? = none

  live designs = shop.sets.keys()
    .filter(it => text_search.contains(it, @design) and not is_same_name(it, @design))
    .sorted()
  live reprint = reprint_of(shop.rack, @design)
  live offered: List<LineEntry> = if @reprint is some(set) {
    entries_for(set.lines)
  } else {
    [LineEntry {}]
  }

  task forget_problem {
    restart on @design, @lines

    @problem = none
  }

  // A new job's lines follow its name until they're changed.
  fn name(typed: Text) {
    is_untouched = job is none and @lines == @offered
    @design = typed
    if is_untouched { @lines = @offered }
  }

  fn save() {
    shop.save_job(JobEntry { design: @design, lines: @lines }, job?.design) catch refusal {
      @problem = wording.reason(refusal)
      return
    }

    on.close()
  }

  <dialog.AlertDialog aria-label="Job" class="job-form" on.close={on.close()}>
    <h2>
      if job is none { "Add a job" } else { "Edit the job" }
    </h2>
    <form on.submit={save()}>
      <label>
        "Design to print"
        <combobox.Combobox
          text={@design}
          options={@designs}
          on.input={name(value)}
          on.pick={name(value)}
        >
          view row(name) { {name} }
        </combobox.Combobox>
      </label>
      <LineFields lines={edit @lines}/>
      if @reprint is some(set) {
        <p class="offer">
          if @lines.size < set.size {
            <span class="warning" role="status">
              {wording.missing_lines(set.size, @lines.size)}
            </span>
          }
          if @lines != @offered {
            <button type="button" class="link" on.click={@lines = @offered}>
              "Use the rack's lines"
            </button>
          }
        </p>
      }
      if @problem is some(reason) { <p class="danger" role="alert">{reason}</p> }
      <footer>
        <button type="button" on.click={on.close()}>"Cancel"</button>
        <button class="primary">"Save the job"</button>
      </footer>
    </form>
  </dialog.AlertDialog>
}

view LineFields(edit lines: List<LineEntry>) {
  fn add_line() {
    @lines.push(LineEntry {})
    Window.focus("ink-{@lines.size - 1}")
  }

  fn remove_line(at: Int) {
    _ = @lines.remove(at)
    Window.focus("add-line")
  }

  <div class="line-fields">
    if not @lines.is_empty() { <span>"Ink"</span> <span>"Mesh"</span> }
    for at, _ in @lines key at {
      <input
        id="ink-{at}"
        class="ink"
        aria-label="Ink of line {at + 1}"
        value={edit @lines[at].ink}
      />
      <input aria-label="Mesh of line {at + 1}" inputmode="numeric" value={edit @lines[at].mesh}/>
      <button
        type="button"
        class="ghost icon"
        aria-label="Remove line {at + 1}"
        on.click={remove_line(at)}
      >
        <Icon name={icons.x}/>
      </button>
    }
    <button type="button" id="add-line" class="add small" on.click={add_line()}>
      <Icon name={icons.plus}/> "Add line"
    </button>
  </div>
}
