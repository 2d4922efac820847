// The register's rows. Each is a screen, with what washing it would cost.
import fields
import time { Date }
import ./rack { Rack }
import ./screen { Condition, Mesh, in_rack_order }
import ./sets { Standing, sets_of, standing_of }
import ./slot { Slot }

pub data Row {
  key id: Int,
  slot: Slot,
  design: Text?,
  mesh: Mesh,
  ink: Text?,
  condition: Condition,
  last_used: Date?,
  standing: Standing,
}

pub Row is fields.Fields

pub fn rows_of(rack: Rack) -> List<Row> {
  sets = sets_of(rack)
  in_rack_order(rack.screens).map(screen => Row {
    id: screen.id,
    slot: screen.slot,
    design: screen.design,
    mesh: screen.mesh,
    ink: screen.ink,
    condition: screen.condition,
    last_used: screen.last_used,
    standing: standing_of(screen, sets),
  })
}
