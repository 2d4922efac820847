// Code that's only for what earlier versions of the page saved. A field that one lacks just takes
// its default. Three kinds of old save need more, and one rack can be of them all. From the oldest:
//
// - Bare sizes. It has just a number for a set's size, with no peaks. `Rack.sizes` keeps those
//   numbers, and nothing adds to them.
// - Odd spaces. Its page took a no-break space or a tab for part of a word, and left it in a name.
// - Curly quotes. Its page told ’ from ', and ” from ".
//
// Either of the last two can have namesakes, which are two sets whose names now count as the same.
// They stay two sets, and only their exact spellings tell them apart.
//
// There's more in old_saves/. Any other code that's only for old saves either calls this module, or
// has a comment that begins "Old saves" and names the kind.
import ./jobs { Job }
import ./names { is_same_name, key_of, names_match }
import ./screen { Screen }

// Curly quotes or odd spaces: one ink may be spelled in two ways. A torn screen is replaced by one
// whose ink is spelled just as its own is, so each ink takes the first spelling that it has.
pub fn with_usual_inks(screens: [Screen]) -> List<Screen> {
  claim result.size == screens.size
  claim every i, was in screens {
    result[i] == Screen { ..was, ink: result[i].ink } and names_match(result[i].ink, was.ink)
  }

  claim every a in result, b in result {
    if names_match(a.ink, b.ink) { a.ink == b.ink }
  }

  var spellings = Map<Text, Text>(), respelled = List<Screen>()
  for done, screen in screens {
    invariant every key, name in spellings { key_of(name) == key }
    invariant respelled.size == done and every i, now in respelled {
      now == Screen { ..screens[i], ink: now.ink } and names_match(now.ink, screens[i].ink)
    }

    invariant every now in respelled {
      if now.ink is some(name) { spellings.get(key_of(name)) == name }
    }

    var ink = copy screen.ink
    if screen.ink is some(name) { ink = spellings.get_or_insert(key_of(name), name) }
    respelled.push(Screen { ..screen, ink })
  }

  respelled
}

// Namesakes or odd spaces: the spelling that an edited screen has to keep, or else the edit could
// move it to a namesake, or respell a name that wasn't typed in. `settled` is as for `tidied`.
pub fn own_spelling(typed: Screen, screens: [Screen], settled: [Text]) -> Text? {
  own = try screens.first_where(it => it.id == typed.id)?.design
  stays = is_same_name(own, typed.design) and (own == typed.design or settled.has(own))
  if stays { own } else { none }
}

// Namesakes: a job that's spelled just as one of them isn't the other's.
pub fn is_job_of_namesake(job: Job, design: Str, screens: [Screen]) -> Bool {
  job.design != design and screens.any(screen => screen.carries(job.design))
}
