// Which screens replace a torn one, over the history of a single set.
import json
import ./helpers { rack_of, screen_at, screen_in, update }
import ./rack { Rack }
import ./screen { Screen }

type Color = red | blue
type Place = Int where 1 <= it <= 6
type Arrival = typed | added | typed_while_torn

// Each is done to the screen in one slot, if it can be.
type Event =
  | burn(Place, Color?, Arrival)
  | tear(Place)
  | tear_with_no_ink(Place)
  | mend(Place)
  | ink(Place, Color)
  | wash(Place)
  | remove(Place)
  | resize(Place)

// The times are counted in events. A screen that came torn replaces nothing until it's mended.
data Frame { place: Place, ink: Color?, joined: Int, tore: Int?, has_been_sound: Bool }

// A slow model of one set, from the owner's words.
data Model { frames: List<Frame>, remembered: Int = 0 }

fn Frame.replaces(self, other: Frame) -> Bool {
  tore = other.tore else return false
  if other.ink is none { @has_been_sound and @joined > tore } else { @ink == other.ink }
}

// Tries every way to share the screens among the fewest parts of a print. Two only have the same
// part if one replaces the other, so no screen makes up for two that were both needed.
fn fewest_parts(frames: [Frame], parts: List<List<Frame>>) -> Int {
  frame = frames.first() else return parts.size
  var fewest = fewest_parts(frames[1..], parts + [[frame]])
  for at, part in parts {
    if part.all(other => frame.replaces(other) or other.replaces(frame)) {
      var shared = copy parts
      shared[at].push(frame)
      fewest = min(fewest, fewest_parts(frames[1..], shared))
    }
  }

  fewest
}

fn Model.size(self) -> Int { max(@remembered, fewest_parts(@frames, [])) }

fn Model.lose(edit self, at: Int) {
  @remembered = if @frames.size == 1 { 0 } else { @size() }
  _ = @frames.remove(at)
}

fn in_slot(rack: Rack, place: Place) -> Screen {
  rack.screens.first_where(screen => screen.slot.number == place) else panic("an empty slot")
}

fn name_of(ink: Color?) -> Text? { ink.map(color => "{color.name}") }

fn burn(edit rack: Rack, place: Place, ink: Color?, arrival: Arrival) {
  clean = in_slot(rack, place)
  burned = Screen { ..clean, design: "fox", ink: name_of(ink) }
  match arrival {
    :typed => update(edit rack, burned)
    :added => {
      rack.remove(clean.id)
      rack.add(burned)
    }
    :typed_while_torn => update(edit rack, Screen { ..burned, condition: :torn })
  }
}

fn Event.place(self) -> Place {
  match self {
    :burn(place, _, _) | :ink(place, _) | :resize(place) => place
    :tear(place) | :tear_with_no_ink(place) | :mend(place) | :wash(place) | :remove(place) => place
  }
}

fn Event.happen(self, edit rack: Rack, edit model: Model, time: Int) {
  screen = in_slot(rack, @place())
  at = model.frames.find_where(frame => frame.place == @place()) else {
    :burn(place, ink, arrival) = self else return
    burn(edit rack, place, ink, arrival)
    tore = if arrival == :typed_while_torn { some(time) } else { none }
    model.frames.push(Frame { place, ink, joined: time, tore, has_been_sound: tore is none })
    return
  }

  match self {
    :tear(_) | :tear_with_no_ink(_) if screen.is_sound() => {
      if self is :tear_with_no_ink(_) { model.frames[at].ink = none }
      inked = Screen { ..screen, ink: name_of(model.frames[at].ink) }
      update(edit rack, inked)
      update(edit rack, Screen { ..inked, condition: :torn })
      model.remembered = model.size()
      model.frames[at].tore = time
    }
    :mend(_) => {
      update(edit rack, Screen { ..screen, condition: :good })
      model.frames[at] = Frame { ..model.frames[at], tore: none, has_been_sound: true }
    }
    :ink(_, color) => {
      update(edit rack, Screen { ..screen, ink: color.name })
      model.frames[at].ink = color
    }
    :wash(_) if screen.is_sound() => {
      rack.set_mark(screen.id, true)
      _ = rack.reclaim()
      model.lose(at)
    }
    :remove(_) => {
      rack.remove(screen.id)
      rack.add(Screen { ..screen.washed(), condition: :good })
      model.lose(at)
    }
    :resize(size) => {
      rack.set_full_size("fox", size)
      model.remembered = size
    }
    else => {}
  }
}

// Fox has the first three of seven slots, and no inks. No event touches the seventh.
fn opening() -> (Rack, Model) {
  var rack = rack_of(List.filled_by(7, i => screen_at("A{i + 1}", none).washed()))
  var model = Model { frames: [] }
  for place in 1..=3 {
    Event.burn(place, none, :typed).happen(edit rack, edit model, 0)
  }

  (rack, model)
}

fn rack_after(events: [Event]) -> Rack {
  var (rack, model) = opening()
  for time, event in events { event.happen(edit rack, edit model, time + 1) }
  rack
}

fn lacking(rack: Rack) -> Int {
  rack.full_size("fox") - rack.members("fox").count(screen => screen.is_sound())
}

test "a set's size agrees with a model that tries every way to replace its torn screens" (
  events: [Event; 30],
) {
  var (rack, model) = opening()
  for time, event in events {
    event.happen(edit rack, edit model, time + 1)
    rack = json.decode<Rack>(json.encode(rack))
    if not model.frames.is_empty() { expect rack.full_size("fox") == model.size() }
  }
}

test "one new screen makes up for one loss at most, whatever inks it's given" (
  events: [Event; 15],
  inks: [Color?; 3],
) {
  var rack = rack_after(events)
  before = lacking(rack)
  for ink in inks {
    update(edit rack, Screen { ..screen_in(rack, 7), design: "fox", ink: name_of(ink) })
    expect lacking(rack) >= before - 1
  }
}

test "any broken set can be made complete, and stays so as its torn screens are cleared away" (
  events: [Event; 15],
  ways: [Bool; 6],
) {
  var rack = rack_after(events)
  torn = rack.members("fox").filter(screen => not screen.is_sound())
  for ink in Set.of(torn.filter_map(screen => screen.ink)) {
    if not rack.members("fox").any(screen => screen.is_sound() and screen.ink == ink) {
      rack.add(screen_at("B{rack.screens.size}", "fox", ink: ink))
    }
  }

  for _ in 0..lacking(rack) {
    rack.add(Screen { ..screen_at("B{rack.screens.size}", "fox"), ink: none })
  }

  expect lacking(rack) == 0

  for i, screen in torn {
    update(edit rack, Screen { ..screen, ink: none })
    expect lacking(rack) == 0
    if ways[i] { rack.remove(screen.id) } else { update(edit rack, screen.washed()) }
    expect lacking(rack) == 0
  }
}

fn judged(rack: Rack) -> (Int, Int) {
  (rack.full_size("fox") - lacking(rack), rack.full_size("fox"))
}

test "a screen that the set already had replaces nothing, whatever size is entered" {
  expect judged(rack_after([:tear(1), :resize(1)])) == (2, 3)
  expect judged(rack_after([:burn(4, none, :typed), :tear(1), :resize(3)])) == (3, 4)
}

test "a torn screen that has an ink still needs that ink" {
  torn: List<Event> = [:ink(1, :red), :tear(1)]
  expect judged(rack_after(torn + [:burn(4, each(none, some(Color.blue)), :typed)])) == (3, 4)
  expect judged(rack_after(torn + [:burn(4, :red, :typed)])) == (3, 3)
}

test "a screen that comes torn replaces nothing until it's mended" {
  events: List<Event> = [:tear(1), :burn(4, none, :typed_while_torn)]
  expect judged(rack_after(events)) == (2, 4)
  expect judged(rack_after(events + [:mend(4)])) == (3, 3)
}

test "a replacement that tears needs only one more" {
  events: List<Event> = [:tear(1), :burn(4, none, :typed), :tear(4)]
  expect judged(rack_after(events)) == (2, 3)
  expect judged(rack_after(events + [:burn(5, :blue, :added)])) == (3, 3)
}

test "a replacement that was a slip opens the gap again, even if the torn screen has gone" {
  var rack =
    rack_after([:tear(1), :burn(4, none, :typed), :resize(1), each(Event.resize(1), :remove(1))])
  expect judged(rack) == (3, 3)
  update(edit rack, in_slot(rack, 4).washed())
  expect judged(rack) == (2, 3)
}

test "one paste can tear a screen and replace it, but a new set's own screens replace none of it" {
  var rack = rack_after([])
  design = each("fox", "owl")
  rack.update(rack.screens.map(screen => match screen.id {
    1 => Screen { ..screen, design, condition: :torn }
    2..=4 => Screen { ..screen, design }
    else => screen
  }))

  expect rack.full_size(design) == if design == "fox" { 3 } else { 4 }
}

test "a set of one is replaced just the same if the paste that tears it changes its case" {
  var rack = rack_after([:wash(2), :wash(3), :resize(1)])
  rack.update(rack.screens.map(screen => match screen.id {
    1 => Screen { ..screen, design: "FOX", condition: :torn }
    2 => Screen { ..screen, design: "FOX" }
    else => screen
  }))

  expect rack.full_size("FOX") == 1
}

test "an edit that changes no screen changes nothing that the rack remembers" (
  events: [Event; 15],
) {
  before = rack_after(events)
  var rack = copy before
  rack.update(before.screens)
  expect rack == before
}

// As it was saved before successors were recorded, with the first screen torn.
fn saved_rack(ink: Str) -> Rack {
  json.decode<Rack>(
    `{"screens":[{"id":1,"slot":"A01","mesh":156,"design":"fox","condition":"torn","ink":`
      + ink
      + `},{"id":2,"slot":"A02","mesh":156,"design":"fox","ink":"red"},`
      + `{"id":3,"slot":"A03","mesh":156,"design":"fox","ink":"blue"}]}`
  )
}

test "a saved rack keeps the gap of a torn screen with no ink, until another screen joins" {
  var rack = saved_rack("null")
  expect judged(rack) == (2, 3)
  rack.add(screen_at("A4", "fox"))
  expect judged(rack) == (3, 3)
}

test "a saved rack's replaced screen leaves no gap when it's cleared" {
  var rack = saved_rack(`"red"`)
  update(edit rack, Screen { ..screen_in(rack, 1), ink: none })
  expect judged(rack) == (2, 2)
  update(edit rack, screen_in(rack, 1).washed())
  expect judged(rack) == (2, 2)
}
