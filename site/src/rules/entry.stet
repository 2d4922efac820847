// Tidies what the printer types before it goes into the rack.
import ./names { is_same_name, is_spelling_of, key_of, names_match, usual_spelling }
import ./screen { Screen }

// Sets are told apart by name, so "fox " has to join "Fox" and not start a set beside it. A screen
// with no design has no ink either. A `settled` design keeps its spelling even if no other screen
// has it.
pub fn tidied(typed: Screen, screens: [Screen], settled: [Text] = []) -> Screen {
  claim result == Screen { ..typed, design: result.design, ink: result.ink }
  claim is_spelling_of(result.design, typed.design)
  claim if result.design is none {
    result.ink is none
  } else {
    is_spelling_of(result.ink, typed.ink)
  }

  others = screens.filter(other => other.id != typed.id)

  // An old rack may have two sets with one name, and an edit mustn't move a screen between them.
  own = screens.first_where(it => it.id == typed.id)?.design
  known: List<Text> = if own is some(name)
      and is_same_name(name, typed.design)
      and (name == typed.design or settled.has(name)) {
    [name]
  } else {
    settled + others.filter_map(other => other.design)
  }

  design = usual_spelling(typed.design, known)
  ink = usual_spelling(typed.ink, others.filter_map(other => other.ink))
  Screen { ..typed, design, ink: if design is none { none } else { ink } }
}

// A torn screen is replaced by one whose ink is spelled just as its own is, so each ink takes the
// first spelling that it has.
pub fn with_usual_inks(screens: [Screen]) -> List<Screen> {
  claim result.size == screens.size
  claim every i, was in screens {
    result[i] == Screen { ..was, ink: result[i].ink } and names_match(result[i].ink, was.ink)
  }

  claim every a in result, b in result {
    if names_match(a.ink, b.ink) { a.ink == b.ink }
  }

  var spellings = Map<Text, Text>(), respelled = List<Screen>()
  for done, screen in screens {
    invariant every key, name in spellings { key_of(name) == key }
    invariant respelled.size == done and every i, now in respelled {
      now == Screen { ..screens[i], ink: now.ink } and names_match(now.ink, screens[i].ink)
    }

    invariant every now in respelled {
      if now.ink is some(name) { spellings.get(key_of(name)) == name }
    }

    var ink = copy screen.ink
    if screen.ink is some(name) { ink = spellings.get_or_insert(key_of(name), name) }
    respelled.push(Screen { ..screen, ink })
  }

  respelled
}
