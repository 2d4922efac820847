// Compares what tomorrow needs with what the whole rack can give.
import ./rack { Rack, can_wash }
import ./screen { Mesh }

pub type Need = Int where 0 <= it <= 999, "Enter a whole number from 0 to 999."
pub type Needs = Map<Mesh, Need>

// `washable` counts the screens that aren't marked, and could be.
pub data Tally { key mesh: Mesh, need: Need, clean: Int, marked: Int, washable: Int }

pub fn Tally.shortfall(self) -> Int { max(0, @need - @clean - @marked) }

// How many would still be short if everything that may be washed were washed.
pub fn Tally.out_of_reach(self) -> Int { max(0, @shortfall() - @washable) }

// How many marks could come off and leave no shortfall.
pub fn Tally.spare_marks(self) -> Int { min(@marked, max(0, @clean + @marked - @need)) }

pub fn tally_of(rack: Rack, mesh: Mesh, need: Need) -> Tally {
  // The shortfall is what the printer will really lack after washing the marked screens.
  claim result.shortfall() == max(
    0,
    need - rack.screens.count(screen => {
      screen.mesh == mesh
        and screen.condition != :torn
        and (screen.design is none or screen.is_marked)
    }),
  )

  claim result.mesh == mesh and result.need == need
  claim result.washable == rack.screens.count(screen => {
    screen.mesh == mesh and not screen.is_marked and can_wash(screen, rack.holds, rack.jobs)
  })

  Tally {
    mesh,
    need,
    clean: rack.screens.count(screen => screen.mesh == mesh and screen.is_ready()),
    marked: rack.screens.count(screen => screen.mesh == mesh and screen.is_marked),
    washable: rack.screens.count(screen => screen.mesh == mesh and rack.can_mark(screen)),
  }
}

// A tally for each mesh that's in the rack or is needed, from coarse to fine.
pub fn tallies_of(rack: Rack, needs: Needs) -> List<Tally> {
  claim every tally in result {
    tally == tally_of(rack, tally.mesh, needs.get(tally.mesh) else 0)
  }

  claim every mesh: Mesh {
    is_listed = any tally in result { tally.mesh == mesh }
    is_listed
      == ((needs.get(mesh) else 0) > 0 or any screen in rack.screens { screen.mesh == mesh })
  }

  claim result.all_distinct(tally => tally.mesh)

  var meshes = needs.filter((_, need) => need > 0).keys()
  for done, screen in rack.screens {
    invariant meshes.all_distinct(mesh => mesh)
    invariant every mesh: Mesh {
      meshes.has(mesh)
        == ((needs.get(mesh) else 0) > 0 or any seen in rack.screens[..done] { seen.mesh == mesh })
    }

    if not meshes.has(screen.mesh) { meshes.push(screen.mesh) }
  }

  meshes.sorted().map(mesh => tally_of(rack, mesh, needs.get(mesh) else 0))
}
