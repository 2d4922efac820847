part of lineup

proof fn lineups_are_like_the_set(members: [Screen], succession: Succession) {
  spec sound = members.count(screen => screen.condition != :torn)
  claim every member in members {
    size = lineup_size(lineup_with(member, members, succession))
    if member.condition != :torn {
      size >= sound
    } else {
      size > sound or is_replaced(member, members, succession)
    }
  }

  claim if members.all(screen => screen.condition != :torn or screen.ink is not none) {
    every member in members { lineup_with(member, members, succession) == members }
  }

  prove every member in members {
    size = lineup_size(lineup_with(member, members, succession))
    if member.condition != :torn {
      size >= sound
    } else {
      size > sound or is_replaced(member, members, succession)
    }
  } by {
    if not members.any(other => can_succeed(other, member, succession)) {
      present_lineup_shows_each_gap(member, members, succession)
    }
  }
}

// The lineup from now has every sound screen, and each torn one that has no successor.
proof fn present_lineup_shows_each_gap(member: Screen, members: [Screen], succession: Succession) {
  spec sound = members.count(screen => screen.condition != :torn)
  spec lineup = lineup_with(member, members, succession)

  require members.has(member)
  require every other in members { not can_succeed(other, member, succession) }

  claim lineup_size(lineup) >= sound
  claim if member.condition == :torn {
    lineup_size(lineup) > sound or is_replaced(member, members, succession)
  }

  prove lineup.count(screen => screen.condition != :torn) == sound
  prove lineup.has(member)
}

// A set's size goes by its screens' ids, inks and conditions, which a rename leaves alone.
pub proof fn renaming_keeps_size(
  before: [Screen],
  after: [Screen],
  succession: Succession,
  name: Str,
  keeps_marks: Bool,
) {
  require after == before.map(it => it.renamed(name, keeps_marks))
  claim present_size(after, succession) == present_size(before, succession)
  claim is_mended(after, succession) == is_mended(before, succession)

  // Each lineup has the same screens as before, and so is as large.
  prove every i, was in before {
    lineup_size(lineup_with(after[i], after, succession))
      == lineup_size(lineup_with(was, before, succession))
  } by {
    renaming_keeps_lineup(was, before, after, succession, name, keeps_marks)
    renaming_keeps_count(
      lineup_with(was, before, succession),
      lineup_with(after[i], after, succession),
      name,
      keeps_marks,
    )
  }

  size_is_of_largest_lineup(before, succession)
  size_is_of_largest_lineup(after, succession)
}

proof fn size_is_of_largest_lineup(members: [Screen], succession: Succession) {
  spec size = present_size(members, succession)
  claim every member in members {
    lineup_size(lineup_with(member, members, succession)) <= size
  }

  claim size == 0 or any member in members {
    lineup_size(lineup_with(member, members, succession)) == size
  }
}

proof fn renaming_keeps_lineup(
  member: Screen,
  before: [Screen],
  after: [Screen],
  succession: Succession,
  name: Str,
  keeps_marks: Bool,
) {
  require after == before.map(it => it.renamed(name, keeps_marks))
  claim lineup_with(member.renamed(name, keeps_marks), after, succession)
    == lineup_with(member, before, succession).map(it => it.renamed(name, keeps_marks))

  prove every it in before {
    is_in_lineup(
      it.renamed(name, keeps_marks),
      member.renamed(name, keeps_marks),
      after,
      succession,
    ) == is_in_lineup(it, member, before, succession)
  }
}

proof fn renaming_keeps_count(before: [Screen], after: [Screen], name: Str, keeps_marks: Bool) {
  require after == before.map(it => it.renamed(name, keeps_marks))
  claim lineup_size(after) == lineup_size(before)
}
