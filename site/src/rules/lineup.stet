// How large a set is, going by the screens that it has now. rack/sizes.stet says how that goes into
// its full size.
import ./names { is_same_name }
import ./screen { Edit, Screen }

part proofs/lineup

// The ids of the screens that can take the place of a torn one that has no ink. The page can't know
// what that one printed, so any sound screen that joins its set later will do. One that came torn
// itself is `waiting` until it's mended. An id counts for nothing once its screen has left the set.
pub data Successors { ready: List<Int> = [], waiting: List<Int> = [] }

// By the torn screen's id. One that has an ink is here too, since that may yet be cleared.
pub type Succession = Map<Int, Successors>

// A torn screen that has an ink needs that ink, and coming later isn't enough.
pub spec fn can_succeed(screen: Screen, torn: Screen, succession: Succession) -> Bool {
  torn.condition == :torn
    and torn.ink is none
    and screen.id != torn.id
    and succession.get(torn.id) is some(known)
    and known.ready.has(screen.id)
}

// A lineup is the screens that made up a set at one time, of those that it still has. This one is
// from just before `member` got its first successor, or from now if it has none.
pub spec fn lineup_with(member: Screen, members: [Screen], succession: Succession) -> [Screen] {
  members.filter(screen => is_in_lineup(screen, member, members, succession))
}

spec fn is_in_lineup(
  screen: Screen,
  member: Screen,
  members: [Screen],
  succession: Succession,
) -> Bool {
  not can_succeed(screen, member, succession) and every other in members {
    can_succeed(other, member, succession) or not can_succeed(other, screen, succession)
  }
}

// A torn screen counts as one of a lineup, unless another with the same ink has taken its place.
pub fn lineup_size(members: [Screen]) -> Size {
  spec sound = members.count(screen => screen.condition != :torn)
  claim sound <= result <= members.size
  claim (result == sound) == has_no_open_tear(members)

  // Of the screens with one ink, the last is replaced by none but a sound one.
  prove every screen in members {
    any last in members {
      last.ink == screen.ink
        and every other in members { other.ink != screen.ink or other.id <= last.id }
    }
  } by {
    prove members.filter(other => other.ink == screen.ink).max_by(other => other.id) is some(last)
      and members.has(last)
  }

  members.count(screen => screen.is_sound() or not members.any(other => other.replaces(screen)))
}

// Each torn screen has an ink, and a sound screen has the same one.
pub spec fn has_no_open_tear(members: [Screen]) -> Bool {
  every screen in members {
    if screen.condition == :torn {
      screen.ink is not none
        and any other in members { other.condition != :torn and other.ink == screen.ink }
    }
  }
}

pub fn largest_lineup_size(lineups: [List<Screen>]) -> Size {
  claim every lineup in lineups { lineup_size(lineup) <= result }
  claim result == 0 or any lineup in lineups { lineup_size(lineup) == result }

  lineups.map(lineup => lineup_size(lineup)).max() else 0
}

// A set is as large as its largest lineup, which is why one new screen can't make up for two
// losses.
pub fn lineups_of(members: [Screen], succession: Succession) -> List<List<Screen>> {
  claim every member in members { result.has(lineup_with(member, members, succession)) }
  claim every lineup in result {
    any member in members { lineup == lineup_with(member, members, succession) }
  }

  var seen = List<List<Int>>(), lineups = List<List<Screen>>()
  for done, member in members {
    invariant every earlier in members[..done] { seen.has(successors_of(earlier, succession)) }
    invariant every ids in seen { lineups.has(lineup_before(ids, members, succession)) }

    successors = successors_of(member, succession)
    if seen.has(successors) { continue }
    seen.push(successors)
    lineups.push(lineup_before(successors, members, succession))
  }

  lineups
}

// Each torn screen has a sound one with its ink, or a successor if it has no ink, and no lineup is
// more than the sound screens can make up.
pub spec fn is_mended(members: [Screen], succession: Succession) -> Bool {
  sound = members.count(screen => screen.condition != :torn)
  every member in members {
    (member.condition != :torn or is_replaced(member, members, succession))
      and lineup_size(lineup_with(member, members, succession)) <= sound
  }
}

spec fn is_replaced(torn: Screen, members: [Screen], succession: Succession) -> Bool {
  any other in members {
    can_succeed(other, torn, succession)
      or (torn.ink is not none and other.ink == torn.ink and other.condition != :torn)
  }
}

// How many screens it takes to print a design, going only by those that it has now.
pub fn present_size(members: [Screen], succession: Succession) -> Size {
  spec sound = members.count(screen => screen.condition != :torn)
  claim sound <= result <= members.size
  claim (result == sound) == is_mended(members, succession)
  claim if members.all(screen => screen.condition != :torn or screen.ink is not none) {
    result == lineup_size(members)
  }

  proof lineups_are_like_the_set(members, succession)
  largest_lineup_size(lineups_of(members, succession))
}

fn lineup_before(later: [Int], members: [Screen], succession: Succession) -> List<Screen> {
  claim every member in members {
    if successors_of(member, succession) == later {
      result == lineup_with(member, members, succession)
    }
  }

  prove every member in members {
    if successors_of(member, succession) == later {
      every screen in members {
        was_there(screen, later, members, succession)
          == is_in_lineup(screen, member, members, succession)
      }
    }
  }

  members.filter(screen => was_there(screen, later, members, succession))
}

fn was_there(screen: Screen, later: [Int], members: [Screen], succession: Succession) -> Bool {
  sooner = successors_of(screen, succession).filter(id => not later.has(id))
  not later.has(screen.id) and not sooner.any(id => members.any(other => other.id == id))
}

pub fn successors_of(torn: Screen, succession: Succession) -> List<Int> {
  claim every screen: Screen {
    result.has(screen.id) == can_succeed(screen, torn, succession)
  }

  if torn.is_sound() or torn.ink is not none { return [] }
  known = succession.get(torn.id) else return []
  known.ready.filter(id => id != torn.id)
}

// `edits` has every screen in the rack, whether or not it changes.
pub fn succession_after(succession: Succession, edits: [Edit]) -> Succession {
  var next: Succession = Map()
  for torn in edits {
    if torn.now.is_sound() or torn.now.design is none { continue }

    // A set of one can take a new spelling, and is still the set that the screen tore in.
    if not is_same_name(torn.was.design, torn.now.design) { continue }
    known = successors_after(succession.get(torn.was.id) else Successors {}, torn, edits)
    if known != Successors {} { next[torn.was.id] = known }
  }

  next
}

fn successors_after(known: Successors, torn: Edit, edits: [Edit]) -> Successors {
  var ready = Set.of(known.ready), waiting = Set.of(known.waiting)
  loses_ink = not torn.was.is_sound() and torn.was.ink is not none and torn.now.ink is none
  for other in edits {
    id = other.now.id
    if other.now.design != torn.now.design or id == torn.now.id { continue }
    if other.leaves() {
      ready.swap_remove(id)
      waiting.add(id)
    } else if loses_ink and other.was.ink == torn.was.ink {
      // It stood for the torn screen by its ink, and goes on doing so.
      ready.add(id)
    }

    if other.now.is_sound() and waiting.swap_remove(id) { ready.add(id) }
  }

  Successors { ready: ready.keys(), waiting: waiting.keys() }
}
