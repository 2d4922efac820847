import ../helpers { rack_of, screen_at, screen_in, update }
import ../lineup { lineups_of, present_size }
import ../rack { Rack }
import ../screen { Screen }

fn without_ink(slot: Str) -> Screen { Screen { ..screen_at(slot, "Fox"), ink: none } }

// The set's lineups, its present, remembered and full sizes, and how many sound screens it has.
fn figures(rack: Rack) -> (Text, Int, Int, Int, Int) {
  members = rack.members("Fox")
  lineups = lineups_of(members, rack.succession)
  (
    lineups.map(lineup => lineup.map(screen => screen.slot.bay_name()).join(" ")).join(" and "),
    present_size(members, rack.succession),
    rack.remembered_size("Fox"),
    rack.full_size("Fox"),
    members.count(screen => screen.is_sound()),
  )
}

test "a set's sizes are as in the example at the top of sizes.stet" {
  var rack = rack_of([without_ink("A1"), without_ink("B1")])
  expect figures(rack) == ("A B", 2, 0, 2, 2)
  update(edit rack, Screen { ..screen_in(rack, 2), condition: :torn })
  expect figures(rack) == ("A B", 2, 2, 2, 1)
  rack.add(without_ink("C1"))
  expect figures(rack) == ("A C and A B", 2, 2, 2, 2)
  rack.remove(2)
  expect figures(rack) == ("A C", 2, 2, 2, 2)
  rack.set_mark(1, true)
  _ = rack.reclaim()
  expect figures(rack) == ("C", 1, 2, 2, 1)
}
