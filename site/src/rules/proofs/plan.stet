part of plan

proof fn choices_are_markable(rack: Rack, free: [Screen], sets: [ScreenSet]) {
  require are_markable(rack, free) and are_complete(rack, sets)
  require every screen in free { standing_in(rack, screen) is :companion | :stray }
  claim are_markable(rack, free + sound_screens_of(sets))

  sets_share_no_screen(rack, sets)

  prove every cheap in free {
    every screen in sound_screens_of(sets) { screen.id != cheap.id }
  }
}

proof fn sets_share_no_screen(rack: Rack, sets: [ScreenSet]) {
  require are_complete(rack, sets)
  claim sets.flat_map(set => set.sound_screens()).all_distinct(screen => screen.id)

  if sets.last() is some(last) {
    rest = sets[..sets.size - 1]
    sets_share_no_screen(rack, rest)
    prove last.sound_screens().all_distinct(screen => screen.id)
    prove every screen in rest.flat_map(set => set.sound_screens()) {
      rack.screens.has(screen) and screen.design != last.design
    }
  }
}

proof fn offers_add_up(
  sets: [ScreenSet],
  offers: [cover.Counts],
  chosen: [Int],
  column: Int,
  mesh: Mesh,
) {
  require every at in chosen {
    0 <= at < sets.size
      and cover.offered(offers, at, column)
        == sets[at].sound_screens().count(screen => screen.mesh == mesh)
  }

  claim chosen
      .map(at => sets[at])
      .flat_map(set => set.sound_screens())
      .count(screen => screen.mesh == mesh)
    == chosen.sum(at => cover.offered(offers, at, column))

  if chosen.size > 0 {
    offers_add_up(sets, offers, chosen[..chosen.size - 1], column, mesh)
  }
}

proof fn each_pick_is_taken(rack: Rack, picks: [Screen], mesh: Mesh) {
  require are_markable(rack, picks)
  claim marks_taken(rack, picks.map(screen => screen.id), mesh)
    == picks.count(screen => screen.mesh == mesh)

  marks = picks.map(screen => screen.id)
  taken = rack.screens.filter(
    screen => screen.mesh == mesh and rack.is_markable(screen) and marks.has(screen.id)
  )
  meant = picks.filter(screen => screen.mesh == mesh)
  pigeonhole(taken, screen => screen.id, meant.map(screen => screen.id))
  pigeonhole(meant, screen => screen.id, taken.map(screen => screen.id))
}
