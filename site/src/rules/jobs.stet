// The list of tomorrow's jobs.
import ./names {
  is_blank_name, is_proper_name, is_same_name, is_spelling_of, key_keeping_quotes, key_of,
  names_match, usual_spelling,
}
import ./refusal { Refusal }
import ./screen { Mesh, Screen }

part old_saves/merging

pub data Line { ink: Text?, mesh: Mesh }
pub data Job { key design: Text, lines: List<Line> }

// A job as it's typed into the form.
pub data JobEntry { design: Text, lines: List<LineEntry> }
pub data LineEntry { ink: Text = "", mesh: Text = "" }

// The jobs are in the order that they were added. Every screen is looked up here after each change,
// so the names' keys are worked out once.
pub type JobList { pub readonly all: List<Job>, keys: List<Text> }
  claim @keys == @all.map(job => key_of(job.design))
  claim are_fit(@all)

// Each job has a design and a line, and no design is listed twice.
spec fn are_fit(jobs: [Job]) -> Bool {
  every i, a in jobs {
    is_whole(a) and every j, b in jobs { i == j or not names_match(a.design, b.design) }
  }
}

spec fn is_whole(job: Job) -> Bool {
  is_spelling_of(job.design, job.design)
    and job.lines.size > 0
    and every line in job.lines { is_spelling_of(line.ink, line.ink) }
}

fn Job.is_proper(self) -> Bool {
  claim result == is_whole(self)

  is_proper_name(@design) and not @lines.is_empty() and @lines.all(line => is_proper_name(line.ink))
}

// Only the jobs are saved.
pub JobList is StandIn {
  rejection = "must have a design and lines for each job, and no design twice"

  fn stand_in(self) -> List<Job> { copy @all }

  fn from_stand_in(take jobs: List<Job>) -> JobList? {
    claim (result is not none)
      == (jobs.all_distinct(job => key_keeping_quotes(job.design))
        and every job in jobs { is_whole(job) })
    claim if result is some(list) {
      every job in jobs { has_lines_of(list.all, job) }
    }

    // Old saves, curly quotes: two designs that differ only in quotes are merged, and not refused.
    var seen = Set<Text>()
    for done, job in jobs {
      invariant every key in seen {
        any earlier in jobs[..done] { key_keeping_quotes(earlier.design) == key }
      }

      if not job.is_proper() or not seen.add(key_keeping_quotes(job.design)) { return none }
    }

    job_list_of(with_old_repeats_merged(jobs))
  }
}

pub fn JobList.new() -> JobList { JobList { all: [], keys: [] } }

fn job_list_of(take jobs: List<Job>) -> JobList {
  proved require are_fit(jobs)
  claim result.all == jobs

  keys = jobs.map(job => key_of(job.design))
  JobList { all: jobs, keys }
}

pub spec fn JobList.has_job_for(self, design: Text?) -> Bool {
  any job in @all { names_match(job.design, design) }
}

pub fn JobList.lists(self, design: Text?) -> Bool {
  claim result == @has_job_for(design)

  not @keys.is_empty() and design is some(name) and @keys.has(key_of(name))
}

pub fn JobList.adding(self, job: Job) -> JobList {
  claim succeeds == (is_whole(job) and not @has_job_for(job.design))
  claim if succeeds { result.all == @all + [job] }

  check_fit(job, @all)
  job_list_of(@all + [job])
}

// Puts `job` in the place of the one that has `design`.
pub fn JobList.replacing(self, design: Str, job: Job) -> JobList {
  spec clashes = any other in @all {
    other.design != design and names_match(other.design, job.design)
  }

  claim succeeds == (@all.any(it => it.design == design) and is_whole(job) and not clashes)
  claim if succeeds {
    result.all == @all.map(it => if it.design == design { job } else { it })
  }

  if not @all.any(it => it.design == design) { fail Refusal.no_such_job }
  check_fit(job, @without(design).all)
  job_list_of(@all.map(it => if it.design == design { job } else { it }))
}

pub fn JobList.without(self, design: Str) -> JobList {
  claim result.all == @all.filter(job => job.design != design)

  job_list_of(@all.filter(job => job.design != design))
}

fn check_fit(job: Job, others: [Job]) {
  if others.first_where(other => is_same_name(other.design, job.design)) is some(listed) {
    fail Refusal.listed_twice(listed.design)
  }

  if job.lines.is_empty() { fail Refusal.no_lines }
  if not job.is_proper() { panic("a job that's typed in has no name that's all spaces") }
}

// Its names take the spellings that the screens already have.
pub fn JobEntry.to_job(self, screens: [Screen]) -> Job {
  claim fails == (is_blank_name(@design) or @lines.any(line => line.read_mesh() is none))
  claim if succeeds { result.lines.size == @lines.size }
  claim if succeeds {
    every at, typed in @lines { typed.read_mesh() == result.lines[at].mesh }
  }

  designs = screens.filter_map(screen => screen.design)
  inks = screens.filter_map(screen => screen.ink)
  design = usual_spelling(@design, designs) else fail Refusal.no_design
  var lines = List<Line>()
  for at, typed in @lines {
    mesh = typed.read_mesh() else fail Refusal.bad_mesh(line_number: at + 1)
    lines.push(Line { ink: usual_spelling(typed.ink, inks), mesh })
  }

  Job { design, lines }
}

pub fn entries_for(lines: [Line]) -> List<LineEntry> {
  lines.map(line => LineEntry { ink: line.ink else "", mesh: "{line.mesh}" })
}

fn LineEntry.read_mesh(self) -> Mesh? { Mesh.of(try @mesh.trim().to_int()) }
