// How a rack is written to the browser's storage or a backup, and checked as it's read.
// `stet check` compares this code with the copy in saved/, to be sure that every save still opens.
part of rack

// A rack's fields with none of its claims, so that an old save can be put right before it has to
// meet them.
pub data SavedRack {
  screens: List<Screen> = [],
  holds: Map<Text, Text> = Map(),
  sizes: Map<Text, Int> = Map(),
  peaks: Map<Text, List<Peak>> = Map(),
  torn_when_blank: List<Int> = [],
  succession: Succession = Map(),
  jobs: JobList = JobList(),
}

pub SavedRack is Json

pub Rack is StandIn {
  rejection = "must have one screen to a slot, and no mark on one that's held, torn or clean"

  fn stand_in(self) -> SavedRack {
    SavedRack {
      screens: @screens,
      holds: @holds,
      sizes: @sizes,
      peaks: @peaks,
      torn_when_blank: @torn_when_blank,
      succession: @succession,
      jobs: @jobs,
    }
  }

  fn from_stand_in(take saved: SavedRack) -> Rack? { saved.opened() }
}

fn SavedRack.opened(self) -> Rack? {
  spec is_sane = @screens.all_distinct(it => it.id)
    and @screens.all_distinct(it => it.slot)
    and every it in @screens {
      if it.is_marked {
        it.condition != :torn and it.design is some(design) and not @holds.has(design)
      }
    }

  claim (result is not none) == is_sane
  claim if result is some(rack) {
    identical(rack.holds, @holds)
      and identical(rack.jobs, @jobs)
      and identical(rack.sizes, @sizes)
      and identical(rack.peaks, @peaks)
      and rack.torn_when_blank == @torn_when_blank
      and identical(rack.succession, @succession)
      and rack.screens.size == @screens.size
      and every i, was in @screens {
        (now, is_marked) = (rack.screens[i], was.is_marked and not @jobs.has_job_for(was.design))
        now == Screen { ..was, ink: now.ink, is_marked } and names_match(now.ink, was.ink)
      }
  }

  var ids = Set<Int>()
  for screen in @screens {
    if not ids.add(screen.id) { return none }

    // Old saves, curly quotes: a listed screen's mark is dropped below, and isn't refused.
    if screen.is_marked and not can_wash(screen, @holds, JobList()) { return none }
  }

  if shared_slot(@screens) is not none { return none }

  // Old saves, curly quotes: a marked screen may now count as listed.
  screens = old_saves.with_usual_inks(@screens).map(screen => {
    Screen { ..screen, is_marked: screen.is_marked and not @jobs.lists(screen.design) }
  })

  Rack {
    screens,
    holds: @holds,
    sizes: @sizes,
    peaks: @peaks,
    torn_when_blank: @torn_when_blank,
    succession: @succession,
    jobs: @jobs,
  }
}
