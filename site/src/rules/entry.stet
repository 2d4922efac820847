// Tidies what the printer types before it goes into the rack.
import unicode
import ./screen { Screen }

// Sets are told apart by name, so "fox " has to join "Fox" and not start a set beside it. A screen
// with no design has no ink either.
pub fn tidied(typed: Screen, screens: [Screen]) -> Screen {
  others = screens.filter(other => other.id != typed.id)
  design = usual_spelling(typed.design, others.filter_map(other => other.design))
  ink = usual_spelling(typed.ink, others.filter_map(other => other.ink))
  Screen { ..typed, design, ink: if design is none { none } else { ink } }
}

pub fn is_blank_name(typed: Text?) -> Bool { usual_spelling(typed, []) is none }

fn usual_spelling(typed: Text?, known: [Text]) -> Text? {
  name = unicode.trim(try typed).split(' ').list().filter(word => word != "").join(" ")
  if name.is_empty() { return none }
  known.first_where(other => unicode.name_key(other) == unicode.name_key(name)) else name
}
