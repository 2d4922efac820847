// Which names of designs and inks are the same, and how a name that's typed is spelled.
import unicode

// Two names are the same if they have the same key. Phones and word processors curl the quotes that
// are typed, so it makes those straight.
pub fn key_of(name: Str) -> Text {
  key_keeping_quotes(name).replace("‘", "'").replace("’", "'").replace("“", "\"").replace("”", "\"")
}

pub fn key_keeping_quotes(name: Str) -> Text { unicode.name_key(unicode.words(name).join(" ")) }

// Whether two names differ at most in their case, their extra spaces and the curl of their quotes.
pub fn is_same_name(one: Text?, other: Text?) -> Bool {
  claim result == names_match(one, other)

  one == other or (one is some(a) and other is some(b) and key_of(a) == key_of(b))
}

// A proof can use this without knowing that `key_of` returns.
pub spec fn names_match(one: Text?, other: Text?) -> Bool {
  match (one, other) {
    (some(a), some(b)) => key_of(a) == key_of(b)
    (none, none) => true
    else => false
  }
}

// Whether a name is what was typed, but for its case, its extra spaces and the curl of its quotes.
pub spec fn is_spelling_of(name: Text?, typed: Text?) -> Bool {
  match (name, without_extra_spaces(typed)) {
    (some(saved), some(meant)) => key_of(saved) == key_of(meant)
    (none, none) => true
    else => false
  }
}

// Whether a name would match itself if it were typed in, which one that's all spaces wouldn't.
pub fn is_proper_name(name: Text?) -> Bool {
  claim result == is_spelling_of(name, name)

  is_same_name(name, without_extra_spaces(name))
}

pub fn is_blank_name(typed: Text?) -> Bool { without_extra_spaces(typed) is none }

// How the first of the `known` names that matches is spelled, or else the name as it was typed.
pub fn usual_spelling(typed: Text?, known: [Text]) -> Text? {
  name = try without_extra_spaces(typed)

  // Old saves, namesakes: the one that's spelled just as it was typed comes first.
  if known.has(name) { return name }
  wanted = key_of(name)
  known.first_where(other => key_of(other) == wanted) else name
}

fn without_extra_spaces(typed: Text?) -> Text? {
  name = unicode.words(try typed).join(" ")
  if name.is_empty() { none } else { name }
}
