// Compares what tomorrow needs with what the whole rack can give.
import ./placing { count_to_burn, placings_of }
import ./rack { Rack, is_washable }
import ./screen { Mesh }

pub type Need = Int where 0 <= it <= 999, "Enter a whole number from 0 to 999."
pub type Needs = Map<Mesh, Need>

// `typed` is the need that the printer entered, and `to_burn` counts the lines that his jobs add.
// `washable` counts the screens that aren't marked, and could be.
pub data Tally {
  key mesh: Mesh,
  typed: Need,
  to_burn: Size,
  clean: Int,
  marked: Int,
  washable: Int,
}

pub fn Tally.need(self) -> Int { @typed + @to_burn }

pub fn Tally.shortfall(self) -> Int { max(0, @need() - @clean - @marked) }

// How many would still be short if everything that may be washed were washed.
pub fn Tally.out_of_reach(self) -> Int { max(0, @shortfall() - @washable) }

// How many marks could come off and leave no shortfall.
pub fn Tally.spare_marks(self) -> Int { min(@marked, max(0, @clean + @marked - @need())) }

pub fn tally_of(rack: Rack, mesh: Mesh, typed: Need, to_burn: Size) -> Tally {
  // The shortfall is what the printer will really lack after washing the marked screens.
  claim result.shortfall() == max(
    0,
    typed + to_burn - rack.screens.count(screen => {
      screen.mesh == mesh
        and screen.condition != :torn
        and (screen.design is none or screen.is_marked)
    }),
  )

  claim result.mesh == mesh and result.typed == typed and result.to_burn == to_burn
  claim result.washable == rack.screens.count(screen => {
    screen.mesh == mesh and not screen.is_marked and is_washable(screen, rack.holds, rack.jobs)
  })

  Tally {
    mesh,
    typed,
    to_burn,
    clean: rack.screens.count(screen => screen.mesh == mesh and screen.is_ready()),
    marked: rack.screens.count(screen => screen.mesh == mesh and screen.is_marked),
    washable: rack.screens.count(screen => screen.mesh == mesh and rack.can_mark(screen)),
  }
}

// A tally for each mesh that's in the rack or is needed, from coarse to fine.
pub fn tallies_of(rack: Rack, needs: Needs) -> List<Tally> {
  spec lines = placings_of(rack)
  claim every tally in result {
    to_burn = lines.count(it => it.is_to_burn and it.line.mesh == tally.mesh)
    tally == tally_of(rack, tally.mesh, needs.get(tally.mesh) else 0, to_burn)
  }

  claim every mesh: Mesh {
    is_in_result = any tally in result { tally.mesh == mesh }
    is_needed = (needs.get(mesh) else 0) > 0
      or any it in lines { it.is_to_burn and it.line.mesh == mesh }
    is_in_result == (is_needed or any screen in rack.screens { screen.mesh == mesh })
  }

  claim result.all_distinct(tally => tally.mesh)

  // When nothing is short, every line has a screen.
  claim if every tally in result { tally.shortfall() == 0 } {
    every it in lines { it.screen is not none }
  }

  placings = placings_of(rack)
  var meshes = needs.filter((_, need) => need > 0).keys()
  add_meshes(edit meshes, placings.filter(it => it.is_to_burn).map(it => it.line.mesh))
  add_meshes(edit meshes, rack.screens.map(screen => screen.mesh))
  prove every it in placings { not it.is_to_burn or meshes.has(it.line.mesh) }
  tallies = meshes.sorted().map(mesh => {
    tally_of(rack, mesh, needs.get(mesh) else 0, count_to_burn(placings, mesh))
  })

  prove every it in placings {
    if it.screen is none {
      any tally in tallies { tally.mesh == it.line.mesh }
    }
  }

  prove every it in placings, tally in tallies {
    if it.screen is none and tally.mesh == it.line.mesh { tally.shortfall() > 0 }
  }

  tallies
}

fn add_meshes(edit meshes: List<Mesh>, more: [Mesh]) {
  claim if (old meshes).all_distinct(mesh => mesh) { meshes.all_distinct(mesh => mesh) }
  claim every mesh: Mesh {
    meshes.has(mesh) == ((old meshes).has(mesh) or more.has(mesh))
  }

  for next in more {
    if not meshes.has(next) { meshes.push(next) }
  }
}
