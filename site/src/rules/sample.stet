// The made-up shop that a first visit starts with.
import time { Date }
import ./rack { Rack }
import ./screen { Condition, Mesh, Screen }
import ./slot { Slot }
import ./supply { Needs }

// Each has its name, the days since it was printed, and its screens' slots, meshes and inks.
const designs: List<(Text, Int, Text)> = [
  ("Harbor Half Marathon", 41, "A01 110 White, A02 156 Navy, B09 156 Orange, C14 230 Sky Blue"),
  ("Moth & Lantern Tour", 388, "A03 156 White, A11 230 Gold, B04 230 Purple, D02 305 Black"),
  ("Dot's Diner", 97, "A04 110 Red, C03 156 Cream"),
  ("Otter Creek Camp", 205, "A05 110 White, A06 156 Forest Green, B15 200 Brown"),
  ("Lucky Cat Ramen", 63, "A07 156 White, B01 200 Red, B02 230 Black, D11 200 Gold"),
  ("Westside Wolves", 19, "A08 110 White, A09 110 Maroon, C08 156 Silver"),
  ("Pedal Pushers", 274, "A10 156 Teal, D07 230 Black"),
  ("Kowalski Reunion", 540, "A12 110 Royal Blue"),
  ("Night Owl Coffee", 12, "A13 200 Cream, A14 230 Brown, D15 305 Black"),
  ("Blue Heron Brewing", 150, "A15 110 White, B07 156 Navy, C01 230 Sky Blue, C02 305 Gray"),
  ("Pumpkin Dash 5K", 447, "A16 110 Orange, B12 156 Black, D05 156 Lime"),
  ("Ace Plumbing", 33, "A18 110 Navy"),
  (
    "Saltmarsh Folk Fest",
    181,
    "B03 156 Cream, B05 230 Coral, B06 230 Teal, C11 305 Navy, D09 200 Gold",
  ),
  ("Iron Rose Tattoo", 76, "B08 305 Black, C05 230 Red, C06 200 Green"),
  ("Vote Marisol", 795, "B10 110 Red, B11 110 Royal Blue"),
  ("Tidepool Aquarium", 122, "B13 305 Cyan, B14 305 Magenta, C09 305 Yellow, C10 305 Black"),
  ("Engine Co. 9", 58, "B16 110 White, D01 156 Red, D13 200 Gold"),
  ("Rollergirls", 331, "B17 156 Pink, B18 110 White, C16 200 Black"),
  ("Greenleaf Nursery", 240, "C04 156 Forest Green, D04 200 Lime"),
  ("Comet Robotics", 302, "C07 110 White, C12 156 Purple, D08 230 Silver"),
  ("Big Sur Surf Club", 166, "C13 200 Coral, C15 230 Teal, D16 156 Yellow"),
  ("St. Anne's Choir", 415, "C17 156 Maroon, C18 110 Gold"),
  ("Honest Al's BBQ", 88, "D03 110 Black, D06 156 Orange"),
  ("Library Book Sale", 219, "D10 200 Navy, D12 230 Red"),
  ("Static Bloom", 27, "D17 305 Magenta, D18 230 Black"),
]

const torn_slots: List<Text> = ["D07", "C02", "B11", "C13"]
const worn_slots: List<Text> = ["A04", "A09", "A12", "B07", "B18", "C10", "D05", "D12"]

const promises: List<(Text, Text)> = [
  ("Harbor Half Marathon", "200 finisher shirts"),
  ("Westside Wolves", "Playoff hoodies"),
  ("Night Owl Coffee", "Monthly tote order"),
]

pub const needs: Needs = Map.of_pairs([(110, 4), (156, 6), (200, 2), (230, 4), (305, 1)])

pub fn crowded_rack(today: Date) -> Rack {
  var rack = Rack()
  for (design, days_ago, screens) in designs {
    for text in screens.split(',') {
      screen = read_screen(text.trim()) else panic("a sample screen is misspelled")
      rack.add(Screen { ..screen, design, last_used: today.plus_days(-days_ago) }) catch _ {
        panic("two sample screens share a slot")
      }
    }
  }

  // The screens tear once they're in the rack, so that their sets remember the loss.
  used = rack.screens.map(screen => Screen { ..screen, condition: condition_at("{screen.slot}") })
  rack.update(used) catch _ { panic("a change of condition is never refused") }
  for (design, note) in promises { rack.hold(design, note) }
  rack
}

fn read_screen(text: Str) -> Screen? {
  (slot, some(rest)) = text.cut(' ') else return none
  (mesh, some(ink)) = rest.cut(' ') else return none
  Screen { id: 0, slot: try Slot.read(slot), mesh: try Mesh.of(try mesh.to_int()), ink }
}

fn condition_at(slot: Str) -> Condition {
  if torn_slots.has(slot) { :torn } else if worn_slots.has(slot) { :worn } else { :good }
}
