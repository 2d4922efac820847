// Tomorrow's jobs, with the slot that serves each of their lines.
import fields
import icons { Icon }
import extra/data_table { column }
import ../rules/jobs { Job }
import ../rules/placing { Placing }
import ../shop
import ../wording
import ./ink { Swatch }
import ./job_form { JobForm }

data JobRow { design: Text, job: Job }

JobRow is fields.Fields

// Nothing here can be sorted, since the order decides which job gets which screen.
fn columns() -> List<data_table.Column> {
  [
    column("design", "Design", sortable: false, cell_class: "job-design"),
    column("screens", "Lines", sortable: false, cell_class: "job-lines", has_data: false),
    data_table.actions_column("Actions", width: 196),
  ]
}

pub view Jobs() {
  var is_adding = false
  var edited: Job? = none

  live jobs = shop.rack.jobs.all.map(job => JobRow { design: job.design, job })
  live whole = data_table.Query { page_size: max(1, @jobs.size) }
  live table = data_table.table(@jobs, row => row.design, columns(), @whole)

  <section class="jobs" aria-label="Tomorrow's jobs">
    <header>
      <h2>"Tomorrow's jobs"</h2>
      <span class="muted">
        if @jobs.is_empty() {
          "None yet. List one to keep its screens and count its meshes."
        } else {
          to_burn = shop.placings.count(it => it.is_to_burn).with_noun("line", "lines")
          "{@jobs.size.with_noun("job", "jobs")}, {to_burn} to burn"
        }
      </span>
      <button class="small" on.click={@is_adding = true}>
        <Icon name={icons.plus}/> "Add job"
      </button>
    </header>
    if not @jobs.is_empty() {
      <data_table.Table table={@table} label="Jobs" class="job-table">
        view cell(row, field) {
          match field {
            "design" => "{row.design}"
            "screens" => <Lines design={row.design}/>
            else => <Actions design={row.design} on.edit={@edited = row.job}/>
          }
        }
      </data_table.Table>
    }
  </section>
  if @is_adding {
    <JobForm key="new" job={none} on.close={@is_adding = false}/>
  }
  if @edited is some(job) {
    <JobForm key={job.design} job={job} on.close={@edited = none}/>
  }
}

view Lines(design: Str) {
  <ul aria-label="Lines of {design}">
    for at, placing in shop.placings.filter(it => it.design == design) key at {
      <PlacedLine placing={placing}/>
    }
  </ul>
}

view PlacedLine(placing: Placing) {
  <li class.to-burn={placing.is_to_burn} class.lacking={placing.screen is none}>
    <Swatch ink={placing.line.ink}/>
    "{wording.line(placing.line)} "
    <b>{wording.place(placing)}</b>
    if placing.screen?.is_marked else false {
      <span class="unwashed" role="img" aria-label="Still to wash" data-tip="Still to wash">
        <Icon name={icons.droplets}/>
      </span>
    }
  </li>
}

view Actions(design: Str, on.edit) {
  <div class="job-actions">
    <button class="small" aria-label="Burn {design}" on.click={shop.burn(design)}>"Burn"</button>
    <button class="small" aria-label="Printed {design}" on.click={shop.finish_printing(design)}>
      "Printed"
    </button>
    <button
      class="ghost icon small"
      aria-label="Edit {design}"
      data-tip="Edit"
      on.click={on.edit()}
    >
      <Icon name={icons.pencil}/>
    </button>
    <button
      class="ghost icon small"
      aria-label="Remove {design}"
      data-tip="Remove"
      on.click={shop.remove_job(design)}
    >
      <Icon name={icons.trash_2}/>
    </button>
  </div>
}
