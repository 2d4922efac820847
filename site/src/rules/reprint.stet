// The lines that are offered for a design that's already in the rack.
import ./jobs { Line }
import ./lineup { successors_of }
import ./names { is_same_name, usual_spelling }
import ./rack { Rack }
import ./screen { Screen, in_rack_order }

// `size` is the set's, which is more than the lines if it has lost a screen.
pub data Reprint { lines: List<Line>, size: Int }

pub fn reprint_of(rack: Rack, typed: Str) -> Reprint? {
  design = try usual_spelling(typed, rack.screens.filter_map(screen => screen.design))
  members = in_rack_order(rack.members(design))
  if members.is_empty() { return none }

  sound = members.filter(screen => screen.is_sound())
  var lines = List<Line>()
  for screen in members {
    if screen.is_sound() or needs_line(screen, sound, lines, rack) {
      lines.push(Line { ink: screen.ink, mesh: screen.mesh })
    }
  }

  Reprint { lines, size: rack.full_size(design) }
}

// A blank counts as an ink, unless a later screen has taken the torn one's place.
fn needs_line(torn: Screen, sound: [Screen], earlier: [Line], rack: Rack) -> Bool {
  later = successors_of(torn, rack.succession)
  not sound.any(screen => is_same_name(screen.ink, torn.ink) or later.has(screen.id))
    and not earlier.any(line => is_same_name(line.ink, torn.ink))
}
