// Everything that Undo covers. It's one value, so no undo can take back only part of a reclaim.
import json { Json }
import time { Date }
import ./placing { Placing, are_placings_of, keeps_slots, placings_of, washing_keeps_slots }
import ./rack { Rack, differs_only_in_marks, keeps_promises, remembers }
import ./screen { Screen, is_in_rack_order }
import ./sets { can_print, has_mark, spoiled_sets, washing_breaks_just_marked_sets }

// Older pull sheets are dropped, so that the browser's storage never fills up with them.
const sheets_kept = 10

// `screens` are as they were before washing, and `broken` names the sets that were complete.
pub data PullSheet {
  key number: Int,
  day: Date,
  screens: List<Screen>,
  broken: List<Text>,
  purposes: List<Purpose> = [],
}

// The job and ink that a washed screen was meant for, on the day.
pub data Purpose { screen_id: Int, design: Text, ink: Text? }

// `sheets` has the newest first. `last_change` completes a sentence such as "Undo the reclaim".
// `rack_before_reclaim` is kept only while a reclaim is the last change, and so are the old sheets
// that it pushed out.
pub data Book {
  rack: Rack,
  sheets: List<PullSheet> = [],
  last_change: Text = "",
  rack_before_reclaim: Rack? = none,
  sheets_pushed_out: List<PullSheet> = [],
}

pub Book is Json

pub fn Book.with_rack(self, rack: Rack, change: Str) -> Book {
  claim identical(result.rack, rack) and result.sheets == @sheets

  // Undo can't skip this change to reach a reclaim.
  claim result.before_reclaim() is none

  Book { ..self, rack, last_change: change, rack_before_reclaim: none, sheets_pushed_out: [] }
}

// The holds go with the old rack, and the jobs stay.
pub fn Book.switched(self, take rack: Rack, name: Str) -> Book {
  claim identical(result.rack.jobs, @rack.jobs) and differs_only_in_marks(old rack, result.rack)

  rack.set_jobs(@rack.jobs)
  @with_rack(rack, "the switch to {name}")
}

pub fn Book.reclaimed(self, day: Date) -> Book {
  claim result.sheets.size > 0
  claim is_permutation(result.sheets[0].screens, @rack.screens.filter(screen => screen.is_marked))
  claim is_in_rack_order(result.sheets[0].screens)
  claim keeps_promises(@rack, result.rack) and identical(result.rack.holds, @rack.holds)

  claim result.rack.screens
    == @rack.screens.map(screen => if screen.is_marked { screen.washed() } else { screen })

  // The list stays, and so does each screen that has one of its designs.
  claim identical(result.rack.jobs, @rack.jobs)
  claim every i, was in @rack.screens {
    if @rack.jobs.has_job_for(was.design) { result.rack.screens[i] == was }
  }

  // The printer is warned of every set that he won't be able to print afterwards, and of no other.
  claim every design: Text {
    result.sheets[0].broken.has(design)
      == (can_print(@rack, design) and not can_print(result.rack, design))
  }

  // The sheet has the job and ink of just the lines that were shown a marked screen.
  claim every purpose: Purpose {
    result.sheets[0].purposes.has(purpose) == any it in placings_of(@rack) {
      it.screen is some(screen)
        and screen.is_marked
        and purpose == Purpose { screen_id: screen.id, design: it.design, ink: it.line.ink }
    }
  }

  // Each line keeps the slot that it showed.
  claim every shown: List<Placing> {
    if are_placings_of(result.rack, shown) { keeps_slots(placings_of(@rack), shown, none) }
  }

  // A set that was broken already keeps its gaps.
  claim every design: Text {
    remembers(@rack, result.rack, design, has_mark(@rack, design))
  }

  // The new sheet has the next number, and the nine before it are kept as they were.
  claim result.sheets[0].number == (@sheets.first()?.number else 0) + 1
  claim result.sheets[0].day == day
  claim result.sheets[1..] == @sheets[..min(@sheets.size, 9)]

  claim result.before_reclaim() is some(undone)
    and identical(undone.rack, @rack)
    and undone.sheets == @sheets

  var rack = @rack
  number = (@sheets.first()?.number else 0) + 1
  broken = spoiled_sets(rack).map(set => set.design)
  placings = placings_of(rack)
  purposes = placings.filter_map(purpose_of)
  sheet = PullSheet { number, day, screens: rack.reclaim(), broken, purposes }
  prove every design: Text {
    can_print(rack, design) == (can_print(@rack, design) and not has_mark(@rack, design))
  } by {
    washing_breaks_just_marked_sets(@rack, rack, design)
  }

  prove every shown: List<Placing> {
    if are_placings_of(rack, shown) { keeps_slots(placings, shown, none) }
  } by {
    washing_keeps_slots(@rack, rack, placings, shown)
  }

  kept = min(@sheets.size, sheets_kept - 1)
  Book {
    rack,
    sheets: [sheet] + @sheets[..kept],
    last_change: "the reclaim",
    rack_before_reclaim: @rack,
    sheets_pushed_out: @sheets[kept..],
  }
}

fn purpose_of(placing: Placing) -> Purpose? {
  screen = try placing.screen
  if not screen.is_marked { return none }
  Purpose { screen_id: screen.id, design: placing.design, ink: placing.line.ink }
}

pub fn Book.before_reclaim(self) -> Book? {
  rack = try @rack_before_reclaim
  Book { rack, sheets: @sheets[min(1, @sheets.size)..] + @sheets_pushed_out }
}
