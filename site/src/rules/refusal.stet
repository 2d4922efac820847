// Why a change can't be made. wording.stet has the sentence for each.
import ./jobs { Line }
import ./slot { Slot }

pub type Refusal =
  // Marking, adding, editing or removing a screen.
  | held(design: Text)
  | listed(design: Text)
  | torn
  | already_clean
  | slot_taken(Slot)
  | no_such_screen
  // Renaming a set.
  | no_such_set
  | no_name
  | name_taken(design: Text)
  // Changing the list of jobs.
  | no_design
  | no_lines
  | bad_mesh(line_number: Int)
  | listed_twice(design: Text)
  | no_such_job
  // Burning a job, or printing it.
  | nothing_to_burn(design: Text)
  | line_lacks_screen(design: Text, line: Line)
  | unwashed(Slot)
  | still_to_burn(design: Text)
