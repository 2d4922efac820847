// The list of tomorrow's jobs.
import json { Json }
import ./entry { is_blank_name, is_same_name, usual_spelling }
import ./rack { Refusal }
import ./screen { Mesh, Screen }

pub data Line { ink: Text?, mesh: Mesh }
pub data Job { key design: Text, lines: List<Line> }

// A job as it's typed into the form.
pub data JobEntry { design: Text, lines: List<LineEntry> }
pub data LineEntry { ink: Text = "", mesh: Text = "" }

// The jobs are in the order that they were added.
pub type JobList { pub readonly all: List<Job> = [] }
  claim every job in @all { job.lines.size > 0 }
  // No design is listed twice.
  // allow(slow-guard): the list is one day's work, typed in by hand.
  claim every i, a in @all {
    every j, b in @all { i == j or not is_same_name(a.design, b.design) }
  }

pub JobList is Json

pub fn JobList.new() -> JobList { JobList {} }

pub fn JobList.lists(self, design: Text?) -> Bool {
  @all.any(job => is_same_name(job.design, design))
}

pub fn JobList.position_of(self, design: Str) -> Int {
  @all.find_where(job => job.design == design) else fail Refusal.no_such_job
}

pub fn JobList.adding(self, job: Job) -> JobList {
  claim fails == (job.lines.is_empty() or @lists(job.design))
  claim if succeeds { result.all == @all + [job] }

  check_fit(job, @all)
  JobList { all: @all + [job] }
}

// Puts `job` in the place of the one that has `design`.
pub fn JobList.replacing(self, design: Str, job: Job) -> JobList {
  spec clashes = any other in @all {
    other.design != design and is_same_name(other.design, job.design)
  }

  claim succeeds == (@all.any(it => it.design == design) and job.lines.size > 0 and not clashes)
  claim if succeeds {
    result.all == @all.map(it => if it.design == design { job } else { it })
  }

  _ = @position_of(design)
  check_fit(job, @without(design).all)
  JobList { all: @all.map(it => if it.design == design { job } else { it }) }
}

pub fn JobList.without(self, design: Str) -> JobList {
  claim result.all == @all.filter(job => job.design != design)

  JobList { all: @all.filter(job => job.design != design) }
}

fn check_fit(job: Job, others: [Job]) {
  if others.first_where(other => is_same_name(other.design, job.design)) is some(listed) {
    fail Refusal.listed_twice(listed.design)
  }

  if job.lines.is_empty() { fail Refusal.no_lines }
}

// Its names take the spellings that the screens already have.
pub fn JobEntry.to_job(self, screens: [Screen]) -> Job {
  claim fails == (is_blank_name(@design) or @lines.any(line => line.read_mesh() is none))
  claim if succeeds { result.lines.size == @lines.size }
  claim if succeeds {
    every at, typed in @lines { typed.read_mesh() == result.lines[at].mesh }
  }

  designs = screens.filter_map(screen => screen.design)
  inks = screens.filter_map(screen => screen.ink)
  design = usual_spelling(@design, designs) else fail Refusal.no_design
  var lines = List<Line>()
  for at, typed in @lines {
    mesh = typed.read_mesh() else fail Refusal.bad_mesh(line_number: at + 1)
    lines.push(Line { ink: usual_spelling(typed.ink, inks), mesh })
  }

  Job { design, lines }
}

pub fn entries_for(lines: [Line]) -> List<LineEntry> {
  lines.map(line => LineEntry { ink: line.ink else "", mesh: "{line.mesh}" })
}

fn LineEntry.read_mesh(self) -> Mesh? { Mesh.of(try @mesh.trim().to_int()) }
