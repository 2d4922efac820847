// This is only for old saves (see old_saves.stet). It's a part of jobs.stet, whose claims it keeps.
part of jobs

// Curly quotes: a design may be listed twice. The first job takes the lines of the others.
fn with_old_repeats_merged(jobs: [Job]) -> List<Job> {
  proved require every job in jobs { is_whole(job) }
  claim are_fit(result)
  claim if are_fit(jobs) { result == jobs }
  claim result.sum(job => job.lines.size) == jobs.sum(job => job.lines.size)
  claim every job in jobs { has_lines_of(result, job) }

  var kept = List<Job>(), keys = List<Text>()
  for done, job in jobs {
    invariant keys == kept.map(it => key_of(it.design)) and are_fit(kept)
    invariant if are_fit(jobs) { kept == jobs[..done] }
    invariant every earlier in jobs[..done] { has_lines_of(kept, earlier) }

    key = key_of(job.design)
    if keys.find(key) is some(at) {
      kept[at].lines.extend(job.lines)
    } else {
      kept.push(job)
      keys.push(key)
    }
  }

  kept
}

spec fn has_lines_of(jobs: [Job], job: Job) -> Bool {
  any kept in jobs {
    names_match(kept.design, job.design) and every line in job.lines { kept.lines.has(line) }
  }
}
