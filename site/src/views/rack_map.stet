// The rack as it looks from the front: each screen is on its edge, with a stripe of its ink, and
// the marked ones are pulled up out of their slots.
import ../rules/rows { Row }
import ../shop
import ./ink { color_of }

// A short bay is padded to this many slots, so that a few screens aren't drawn fat.
const fewest_slots = 12

pub view RackMap() {
  live bays = by_bay(shop.rows)
  live slots = max(fewest_slots, shop.rows.map(row => Int(row.slot.number)).max() else 0)
  var pointed_at: Text? = none

  // It repeats what the register says, so screen readers and the Tab key pass over it.
  <div
    class="rack"
    aria-hidden="true"
    style.--slots="{@slots}"
    on.pointerleave={@pointed_at = none}
  >
    for bay, rows in @bays {
      <div class="bay">
        <b>{bay}</b>
        <div class="slots">
          for row in rows {
            <button
              class="edge plain {row.standing.name}"
              class.related={@pointed_at is not none and row.design == @pointed_at}
              tabindex="-1"
              style.grid-column-start="{row.slot.number}"
              style.--ink={color_of(row.ink)}
              data-tip="{row.slot}: {row.design else "no design"}, {row.mesh} mesh. {row.standing.label}."
              on.pointerenter={@pointed_at = row.design}
              on.click={shop.toggle_mark(row.id)}
              aria-label="Slot {row.slot}"
            ></button>
          }
        </div>
      </div>
    }
  </div>
}

fn by_bay(rows: [Row]) -> Map<Text, List<Row>> {
  var bays = Map<Text, List<Row>>()
  for row in rows { bays.get_or_insert(row.slot.bay_name(), []).push(row) }
  bays
}
