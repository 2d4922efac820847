import ./rack { Rack }
import ./screen { Condition, Mesh, Screen }
import ./slot { Slot }

pub fn slot_at(name: Str) -> Slot { Slot.read(name) else panic("not a slot") }

// Unless it's given one, each screen has an ink of its own.
pub fn screen_at(
  slot: Str,
  design: Text?,
  mesh: Mesh = 156,
  condition: Condition = :good,
  ink: Text? = none,
) -> Screen {
  Screen { id: 0, slot: slot_at(slot), mesh, design, condition, ink: ink else "Ink {slot}" }
}

// The screens get the ids 1, 2, 3 and so on.
pub fn rack_of(screens: [Screen]) -> Rack {
  var rack = Rack()
  for screen in screens {
    rack.add(screen) catch _ { panic("two screens share a slot") }
  }

  rack
}
