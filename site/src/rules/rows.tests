import ./helpers { rack_of, screen_at, slot_at, today, used_rack }

type DesignNumber = Int where 0 <= it <= 3
type Color = red | blue

data Pasted { number: DesignNumber?, is_in_capitals: Bool, color: Color?, condition: Condition }

fn paste_over(rack: Rack, pasted: [Pasted]) -> List<RowEdit> {
  rows = rows_of(rack)
  List.filled_by(min(rows.size, pasted.size), i => RowEdit {
    row: Row {
      ..rows[i],
      design: pasted[i].number.map(number => if pasted[i].is_in_capitals {
        "DESIGN {number}"
      } else {
        "Design {number}"
      }),
      ink: pasted[i].color.map(color => "{color.name}"),
      condition: pasted[i].condition,
    },
    fields: ["design", "ink", "condition"],
  })
}

// Each screen's standing and the size of its set, or none if the edits are refused.
fn judged_after(take rack: Rack, edits: [RowEdit]) -> List<(Standing, Int?)>? {
  write_back(edit rack, edits, today) catch _ { return none }
  rows_of(rack).map(row => (row.standing, row.design.map(design => rack.full_size(design))))
}

test "a paste has the same result however the register is sorted" (seed: u64, pasted: [Pasted; 4]) {
  rack = used_rack(seed, 3, 8)
  edits = paste_over(rack, pasted)
  expect judged_after(rack, edits) == judged_after(rack, edits.reversed())
}

test "a paste has the same result whatever the case of its names" (seed: u64, pasted: [Pasted; 4]) {
  rack = used_rack(seed, 3, 8)
  plain = pasted.map(row => Pasted { ..row, is_in_capitals: false })
  expect judged_after(rack, paste_over(rack, pasted)) == judged_after(rack, paste_over(rack, plain))
}

type Move = Int where 0 <= it <= 3

test "slots are refused just if two screens would be left in one" (seed: u64, moves: [Move; 3]) {
  rack = used_rack(seed, 3, 8)
  rows = rows_of(rack)
  slots = rows.map(row => row.slot) + [slot_at("A1")]
  edits = List.filled_by(min(3, rows.size), i => RowEdit {
    row: Row { ..rows[i], slot: slots[moves[i] % slots.size] },
    fields: ["slot"],
  })

  taken = Set.of(edits.map(it => it.row.slot) + slots[edits.size..rows.size])
  expect (judged_after(rack, edits) is not none) == (taken.size == rows.size)
}

type Spelling = plain | capitals | spaced
type Place = Int where 0 <= it <= 2

type Doing = mark(Place) | paste([(DesignNumber?, Spelling)?; 3]) | reclaim

fn Spelling.of_design(self, number: DesignNumber) -> Text {
  match self {
    :plain => "Design {number}"
    :capitals => "DESIGN {number}"
    :spaced => " design \u{a0}{number} "
  }
}

// The test keeps its own note of each screen's design, and of the one that each mark was meant for.
test "a reclaim washes just the designs that were marked and have stayed on their screens" (
  doings: List<Doing>,
) {
  var rack =
    rack_of([screen_at("A1", "Design 0"), screen_at("A2", "Design 0"), screen_at("A3", "Design 1")])
  var numbers: List<DesignNumber?> = [0, 0, 1], meant: List<DesignNumber?> = [none, none, none]
  for doing in doings + [:reclaim] {
    match doing {
      :mark(at) => {
        rack.mark_all([at + 1])
        meant[at] = numbers[at]
      }
      :paste(cells) => {
        var edits = List<RowEdit>()
        for at, row in rows_of(rack) {
          (number, spelling) = cells[at] else continue
          design = number.map(it => spelling.of_design(it))
          edits.push(RowEdit { row: Row { ..row, design }, fields: ["design"] })
          numbers[at] = number
          if meant[at] != number { meant[at] = none }
        }

        write_back(edit rack, edits, today)
      }
      :reclaim => {
        washed = rack.reclaim().map(screen => screen.id - 1)
        expect washed == [0, 1, 2].filter(at => meant[at] is not none)
        for at in washed { numbers[at] = none }
        meant.fill(none)
      }
    }
  }
}
