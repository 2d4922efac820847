import ./rack { Rack }
import ./screen { Condition, Mesh, Screen }
import ./slot { Slot }

pub fn slot_at(name: Str) -> Slot { Slot.read(name) else panic("not a slot") }

// Unless it's given one, each screen has an ink of its own.
pub fn screen_at(
  slot: Str,
  design: Text?,
  mesh: Mesh = 156,
  condition: Condition = :good,
  ink: Text? = none,
) -> Screen {
  Screen { id: 0, slot: slot_at(slot), mesh, design, condition, ink: ink else "Ink {slot}" }
}

// The screens get the ids 1, 2, 3 and so on.
pub fn rack_of(screens: [Screen]) -> Rack {
  var rack = Rack()
  for screen in screens {
    rack.add(screen) catch _ { panic("two screens share a slot") }
  }

  rack
}

// A rack for generated tests. It has few designs and meshes, so that they often overlap.
pub data Sketch { screens: List<SketchedScreen>, held: Design? }
pub data SketchedScreen { design: Design?, mesh: Weave, condition: Condition, is_marked: Bool }
pub type Design = ant | bee | cod | doe | elk | fox

pub table Weave | mesh: Mesh {
  coarse        | 110
  medium        | 156
  fine          | 230
}

pub fn rack_from(sketch: Sketch) -> Rack {
  var rack = Rack()
  if sketch.held is some(design) { rack.hold(design.name, "") }
  for i, screen in sketch.screens {
    slot = "{Char(u8(90 - i % 26))}{i / 26 + 1}"
    rack.add(
      screen_at(
        slot,
        screen.design.map(design => "{design.name}"),
        mesh: screen.mesh.mesh,
        condition: screen.condition,
      )
    )
    if screen.is_marked
        and screen.design is not none
        and screen.design != sketch.held
        and screen.condition != :torn {
      rack.set_mark(i + 1, true)
    }
  }

  rack
}
