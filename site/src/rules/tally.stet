// How the water is shared between the sea, the river and flooded land, in liters.
import ./estuary { Estuary }
import ./grid
import ./water

// The sea reaches this many columns into the map.
const coast_column = 50

// Ground that's two meters above low water is marsh or field.
const land_height = 200_000

pub data Tally { sea: Size = 0, river: Size = 0, land: Size = 0 }

pub fn Tally.of(estuary: Estuary) -> Tally {
  claim result.sea + result.river + result.land == water.total_liters

  var sea = estuary.water.offshore, river = 0, land = 0
  for cell, depth in estuary.water.depths {
    invariant sea + river + land
      == estuary.water.offshore + estuary.water.depths[..cell].sum(it => Int(it))

    if estuary.mud.heights[cell] >= land_height {
      land += depth
    } else if cell % grid.columns < coast_column {
      sea += depth
    } else {
      river += depth
    }
  }

  Tally { sea, river, land }
}
