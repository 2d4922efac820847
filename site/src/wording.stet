// Sentences that are built from the rack's figures.
import locale
import ./rules/jobs { Line }
import ./rules/placing { Placing }
import ./rules/refusal { Refusal }
import ./rules/sets { ScreenSet, Standing }
import ./rules/supply { Tally }

pub fn reason(refusal: Refusal) -> Text {
  match refusal {
    :held(design) => "{design} is held for a reorder, so it can't lose a screen."
    :listed(design) => "{design} is on tomorrow's list, so it can't be washed."
    :torn => "That screen is torn, so washing it won't help."
    :already_clean => "That screen is clean already."
    :slot_taken(slot) => "There's already a screen in {slot}."
    :no_such_screen => "That screen is no longer in the rack."
    :no_such_set => "That set is no longer in the rack."
    :no_name => "A set needs a name."
    :name_taken(design) => "There's already a set called {design}."
    :no_design => "A job needs a design."
    :no_lines => "A job needs at least one line."
    :bad_mesh(line_number) => "The mesh of line {line_number} must be from 10 to 600."
    :listed_twice(design) => "{design} is already on the list."
    :no_such_job => "That job is no longer on the list."
    :nothing_to_burn(design) => "{design} has no line to burn."
    :line_lacks_screen(design, it) =>
      "Nothing was burned, since {design} has no screen for {line(it)}."
    :unwashed(slot) => "Nothing was burned, since {slot} is only marked. Confirm the reclaim first."
    :still_to_burn(design) => "{design} still has a line to burn."
  }
}

// Where a mesh's screens are coming from, and what's wrong with that, if anything.
pub fn sources(tally: Tally) -> Text {
  var parts = List<Text>()
  if tally.clean > 0 { parts.push("{tally.clean} clean") }
  parts.push("{tally.marked} marked")
  if tally.spare_marks() > 0 { parts.push("{tally.spare_marks()} spare") }
  if tally.out_of_reach() > 0 { parts.push("{tally.out_of_reach()} can't be had") }
  parts.join(", ")
}

// What follows a screen's standing in the register.
pub fn remark(standing: Standing, set: ScreenSet) -> Text {
  match standing {
    :marked => if set.is_complete() { "breaks a set of {set.size}" } else { "breaks nothing" }
    :companion => "no extra cost"
    :stray => "set has {set.sound_count()} of {set.size}"
    :costly => "of {set.size}"
    :held => if set.is_complete() {
      set.hold else ""
    } else {
      "but has only {set.sound_count()} of {set.size}"
    }
    :torn => if set.hold is none { "never counts" } else { "in a held set" }
    :listed | :clean => ""
  }
}

pub fn last_printed(set: ScreenSet) -> Text {
  day = set.last_used() else return "No record of its last use."
  "Last printed {locale.date(day)}."
}

pub fn completeness(set: ScreenSet) -> Text {
  if set.is_complete() { return "Complete set of {set.size}" }
  "Broken, with {set.sound_count()} of {set.size}"
}

pub fn line(it: Line) -> Text { "{it.ink else "No ink"} {it.mesh}" }

pub fn place(placing: Placing) -> Text {
  screen = placing.screen else return "to burn, no screen"
  if placing.is_to_burn { "to burn on {screen.slot}" } else { "on {screen.slot}" }
}

pub fn missing_lines(size: Int, lines: Int) -> Text {
  "Its set has {size}, so {(size - lines).with_noun("line is", "lines are")} missing."
}
