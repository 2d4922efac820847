// Tidies what the printer types before it goes into the rack.
import ./names { is_spelling_of, usual_spelling }
import ./old_saves
import ./screen { Screen }

// Sets are told apart by name, so "fox " has to join "Fox" and not start a set beside it. A screen
// with no design has no ink either.
pub fn tidied(typed: Screen, screens: [Screen], settled: [Text] = []) -> Screen {
  claim result == Screen { ..typed, design: result.design, ink: result.ink }
  claim is_spelling_of(result.design, typed.design)
  claim if result.design is none {
    result.ink is none
  } else {
    is_spelling_of(result.ink, typed.ink)
  }

  design = usual_spelling(typed.design, known_designs(typed, screens, settled))
  ink = usual_spelling(typed.ink, known_inks(typed, screens))
  Screen { ..typed, design, ink: if design is none { none } else { ink } }
}

// A screen's own design isn't among them, so that a set of one can be respelled. A `settled` design
// is, even if no other screen has it.
fn known_designs(typed: Screen, screens: [Screen], settled: [Text]) -> List<Text> {
  if old_saves.own_spelling(typed, screens, settled) is some(own) { return [own] }
  settled + screens.filter_map(other => if other.id == typed.id { none } else { other.design })
}

fn known_inks(typed: Screen, screens: [Screen]) -> List<Text> {
  screens.filter_map(other => if other.id == typed.id { none } else { other.ink })
}
