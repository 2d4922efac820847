// Giving a whole set another name.
part of rack

// It's still the same set, so all that's kept under its name goes with it. Returns the name
// that it then has.
pub fn Rack.rename(edit self, design: Str, typed: Str) -> ignorable Text {
  spec meant = usual_spelling(typed, [])
  spec is_new = typed != design and meant != design
  spec is_taken = any it in old @screens { it.design != design and names_match(it.design, meant) }

  claim fails
    == (not (old self).has_design(design)
      or is_blank_name(typed)
      or (is_new and (is_taken or (old self).jobs_clash(design, meant))))
  claim if fails or not is_new { identical(self, old self) }
  claim if succeeds {
    if is_new { meant == result } else { result == design }
  }

  // All of the set's screens are renamed, and no other screen changes.
  claim @screens.size == old @screens.size
  claim if succeeds {
    every i, was in old @screens {
      is_marked = was.is_marked and names_match(design, result) and not @holds.has(result)
      @screens[i]
        == if was.design == design { Screen { ..was, design: result, is_marked } } else { was }
    }
  }

  // No set changes its size, or whether it can be printed.
  claim if succeeds {
    every was: Text {
      if (old self).has_design(was) {
        is_judged_alike(old self, was, self, if was == design { result } else { was })
      }
    }
  }

  // It has the same past, so it's judged as before when a screen next comes or goes.
  claim identical(@succession, old @succession) and @torn_when_blank == old @torn_when_blank
  claim if succeeds {
    @peaks_of(result) == (old self).peaks_of(design)
      and @sizes.get(result) == (old @sizes).get(design)
  }

  // No hold ends, and the old name is free.
  claim if succeeds {
    every held, note in old @holds {
      if held == design { @holds.get(result) == note } else { @holds.has(held) }
    }
  }

  claim every i, was in old @screens {
    if was.design is some(held) and (old @holds).has(held) {
      @screens[i].design is some(now) and @holds.get(now) == (old @holds).get(held)
    }
  }

  claim if succeeds and is_new {
    not @has_design(design) and not @holds.has(design) and @remembered_size(design) == 0
  }

  // Only the set's own job changes, and only in its name.
  claim if succeeds and is_new {
    @jobs.all == (old @jobs).all.map(job => {
      if (old self).is_job_of(job, design) { Job { ..job, design: result } } else { job }
    })
  }

  // No screen that's needed tomorrow is freed to be washed, unless it's an old save's namesake.
  claim every i, was in old @screens {
    has_namesake = any it in old @screens {
      it.design != was.design and names_match(it.design, was.design)
    }

    if (old @jobs).has_job_for(was.design) and not has_namesake {
      @jobs.has_job_for(@screens[i].design)
    }
  }

  if not @has_design(design) { fail Refusal.no_such_set }
  name = usual_spelling(typed, []) else fail Refusal.no_name
  if name == design { return design }

  // Old saves, odd spaces: saving the name as it is doesn't respell it.
  if typed == design { return design }

  owner = @screens.first_where(it => not it.carries(design) and is_same_name(it.design, name))
  if owner?.design is some(other) { fail Refusal.name_taken(other) }

  @jobs = @jobs_after_rename(design, name)
  @peaks.swap_remove(name)
  if @peaks.swap_remove(design) is some(peaks) { @peaks[name] = peaks }
  if @holds.swap_remove(design) is some(note) { @holds[name] = note }

  // Old saves, bare sizes.
  @sizes.swap_remove(name)
  if @sizes.swap_remove(design) is some(size) { @sizes[name] = size }

  keeps_marks = is_same_name(design, name) and not @holds.has(name)
  @screens = @screens.map(screen => {
    if screen.carries(design) { screen.renamed(name, keeps_marks) } else { screen }
  })

  prove every was: Text {
    was == name or is_judged_alike(old self, was, self, if was == design { name } else { was })
  } by {
    if was != name {
      renaming_keeps_sets(old self, self, design, name, keeps_marks, was)
    }
  }

  name
}

fn Rack.jobs_after_rename(self, design: Str, name: Str) -> JobList {
  claim fails == @jobs_clash(design, name)
  claim if succeeds {
    result.all == @jobs.all.map(job => if @is_job_of(job, design) {
      Job { ..job, design: name }
    } else {
      job
    })
  }

  job = @jobs.all.first_where(it => @is_job_of(it, design)) else return copy @jobs
  @jobs.replacing(job.design, Job { ..job, design: name })
}

// The set has a job, and another job has the name.
spec fn Rack.jobs_clash(self, design: Str, name: Text?) -> Bool {
  any own in @jobs.all, other in @jobs.all {
    @is_job_of(own, design) and other.design != own.design and names_match(other.design, name)
  }
}

fn Rack.is_job_of(self, job: Job, design: Str) -> Bool {
  is_same_name(job.design, design) and not old_saves.is_job_of_namesake(job, design, @screens)
}
