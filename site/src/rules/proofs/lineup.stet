part of lineup

proof fn lineups_are_like_the_set(members: [Screen], succession: Succession) {
  spec sound = members.count(screen => screen.condition != :torn)
  claim every member in members {
    size = size_of(lineup_with(member, members, succession))
    if member.condition != :torn {
      size >= sound
    } else {
      size > sound or is_replaced(member, members, succession)
    }
  }

  claim if members.all(screen => screen.condition != :torn or screen.ink is not none) {
    every member in members { lineup_with(member, members, succession) == members }
  }

  prove every member in members {
    size = size_of(lineup_with(member, members, succession))
    if member.condition != :torn {
      size >= sound
    } else {
      size > sound or is_replaced(member, members, succession)
    }
  } by {
    if not members.any(other => can_succeed(other, member, succession)) {
      present_lineup_shows_each_gap(member, members, succession)
    }
  }
}

// The lineup from now has every sound screen, and each torn one that has no successor.
proof fn present_lineup_shows_each_gap(member: Screen, members: [Screen], succession: Succession) {
  spec sound = members.count(screen => screen.condition != :torn)
  spec lineup = lineup_with(member, members, succession)

  require members.has(member)
  require every other in members { not can_succeed(other, member, succession) }

  claim size_of(lineup) >= sound
  claim if member.condition == :torn {
    size_of(lineup) > sound or is_replaced(member, members, succession)
  }

  prove lineup.count(screen => screen.condition != :torn) == sound
  prove lineup.has(member)
}
