// Tidies what the printer types before it goes into the rack.
import unicode
import ./screen { Screen }

// Sets are told apart by name, so "fox " has to join "Fox" and not start a set beside it. A screen
// with no design has no ink either. A `settled` design keeps its spelling even if no other screen
// has it.
pub fn tidied(typed: Screen, screens: [Screen], settled: [Text] = []) -> Screen {
  claim result == Screen { ..typed, design: result.design, ink: result.ink }
  claim is_spelling_of(result.design, typed.design)
  claim if result.design is none {
    result.ink is none
  } else {
    is_spelling_of(result.ink, typed.ink)
  }

  others = screens.filter(other => other.id != typed.id)

  // An old rack may have two sets with one name, and an edit mustn't move a screen between them.
  own = screens.first_where(it => it.id == typed.id)?.design
  known: List<Text> = if own is some(name)
      and is_same_name(name, typed.design)
      and (name == typed.design or settled.has(name)) {
    [name]
  } else {
    settled + others.filter_map(other => other.design)
  }

  design = usual_spelling(typed.design, known)
  ink = usual_spelling(typed.ink, others.filter_map(other => other.ink))
  Screen { ..typed, design, ink: if design is none { none } else { ink } }
}

// A torn screen is replaced by one whose ink is spelled just as its own is, so each ink takes the
// first spelling that it has.
pub fn with_usual_inks(screens: [Screen]) -> List<Screen> {
  claim result.size == screens.size
  claim every i, was in screens {
    result[i] == Screen { ..was, ink: result[i].ink } and names_match(result[i].ink, was.ink)
  }

  claim every a in result, b in result {
    if names_match(a.ink, b.ink) { a.ink == b.ink }
  }

  var spellings = Map<Text, Text>(), respelled = List<Screen>()
  for done, screen in screens {
    invariant every key, name in spellings { key_of(name) == key }
    invariant respelled.size == done and every i, now in respelled {
      now == Screen { ..screens[i], ink: now.ink } and names_match(now.ink, screens[i].ink)
    }

    invariant every now in respelled {
      if now.ink is some(name) { spellings.get(key_of(name)) == name }
    }

    var ink = copy screen.ink
    if screen.ink is some(name) { ink = spellings.get_or_insert(key_of(name), name) }
    respelled.push(Screen { ..screen, ink })
  }

  respelled
}

// Whether a name is what was typed, but for its case, its extra spaces and the curl of its quotes.
pub spec fn is_spelling_of(name: Text?, typed: Text?) -> Bool {
  match (name, without_extra_spaces(typed)) {
    (some(saved), some(meant)) => key_of(saved) == key_of(meant)
    (none, none) => true
    else => false
  }
}

// Whether two names differ at most in their case, their extra spaces and the curl of their quotes.
pub fn is_same_name(one: Text?, other: Text?) -> Bool {
  claim result == names_match(one, other)

  one == other or (one is some(a) and other is some(b) and key_of(a) == key_of(b))
}

// A proof can use this without knowing that `key_of` returns.
pub spec fn names_match(one: Text?, other: Text?) -> Bool {
  match (one, other) {
    (some(a), some(b)) => key_of(a) == key_of(b)
    (none, none) => true
    else => false
  }
}

// Whether a name would match itself if it were typed in, which one that's all spaces wouldn't.
pub fn is_proper_name(name: Text?) -> Bool {
  claim result == is_spelling_of(name, name)

  is_same_name(name, without_extra_spaces(name))
}

pub fn is_blank_name(typed: Text?) -> Bool { without_extra_spaces(typed) is none }

// If an old rack has several spellings of the name, the one that was typed comes first.
pub fn usual_spelling(typed: Text?, known: [Text]) -> Text? {
  name = try without_extra_spaces(typed)
  if known.has(name) { return name }
  wanted = key_of(name)
  known.first_where(other => key_of(other) == wanted) else name
}

// Phones and word processors curl the quotes that are typed.
pub fn key_of(name: Str) -> Text {
  older_key_of(name).replace("‘", "'").replace("’", "'").replace("“", "\"").replace("”", "\"")
}

// The key that older versions of the page went by. A name that one of them saved may still have odd
// spaces in it.
pub fn older_key_of(name: Str) -> Text { unicode.name_key(unicode.words(name).join(" ")) }

fn without_extra_spaces(typed: Text?) -> Text? {
  name = unicode.words(try typed).join(" ")
  if name.is_empty() { none } else { name }
}
