// Sentences that are built from the rack's figures.
import ../rules/sets { ScreenSet, Standing }

// What follows a screen's standing in the register.
pub fn remark(standing: Standing, set: ScreenSet) -> Text {
  match standing {
    :marked => if set.is_complete() { "breaks a set of {set.size}" } else { "breaks nothing" }
    :companion => "costs nothing more"
    :stray => "set has {set.sound_count()} of {set.size}"
    :costly => "of {set.size}"
    :held => set.hold else ""
    :torn => if set.hold is none { "never counts" } else { "in a held set" }
    :clean => ""
  }
}
