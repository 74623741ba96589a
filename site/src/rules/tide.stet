// The sea's level through one tide, and the water that this brings to the map or takes from it.
// Times are the river's own seconds since the sea was let in.
import math { pi }
import ./flow
import ./grid { Cell, to_liters, to_meters }
import ./mud { Height }
import ./water { Water }

pub const high_meters = 3.0
const rise_seconds = 130.0
const fall_seconds = 150.0

pub fn rising_level(seconds: F64) -> F64 { high_meters * eased(seconds / rise_seconds) }

pub fn falling_level(seconds: F64) -> F64 { high_meters * (1 - eased(seconds / fall_seconds)) }

fn eased(progress: F64) -> F64 { (1 - (progress.clamp(0.0, 1.0) * pi).cos()) / 2 }

// Water crosses the map's western edge at the speed of a wave, so that echoes from the estuary go
// out to sea and don't bounce back in.
pub fn meet_sea(edit water: Water, ground: [Height], sea_level: F64) {
  claim every cell: Cell {
    cell % grid.columns == 0 or water.depths[cell] == (old water).depths[cell]
  }

  for row in 0..grid.rows {
    cell = grid.cell_at(0, row)
    depth = to_meters(water.depths[cell])
    wanted_depth = max(sea_level - to_meters(ground[cell]), 0.0)
    wave_speed = (flow.gravity * max(depth, wanted_depth)).sqrt()
    share = wave_speed * flow.step_seconds / grid.cell_meters
    water.trade_with_sea(cell, to_liters((wanted_depth - depth) * share))
  }
}

// Water seeps through the ground to and from the sea, and takes each cell this share of the way to
// its low-water depth. That dries flooded fields and fills new cuts. It also spares the player a
// real ebb, which takes many times as long as the flood.
pub fn seep(edit water: Water, ground: [Height], share: F64) {
  for cell in 0..grid.cell_count {
    lacking = max(-ground[cell], 0) - water.depths[cell]
    if lacking == 0 { continue }

    // With a share alone, the last of the water would never go.
    most = to_liters((to_meters(lacking).abs() + 0.1) * share)
    water.trade_with_sea(cell, lacking.clamp(-most, most))
  }
}

// Does all at once what seepage does in time, and leaves the water as it lies when the tide is out.
pub fn settle(edit water: Water, ground: [Height]) {
  claim every cell: Cell { water.depths[cell] == max(-ground[cell], 0) }

  for cell in 0..grid.cell_count {
    water.trade_with_sea(cell, -ground[cell] - water.depths[cell])
  }
}
