// The sea's level through one tide, and the water that this brings to the map or takes from it.
// Times are the river's own seconds since the sea was let in.
import math { pi }
import ./flow
import ./grid { Cell, Column, to_liters, to_meters }
import ./mud { Height }
import ./water { Water }

pub const high_meters = 3.0
const rise_seconds = 130.0
const fall_seconds = 150.0

pub fn rising_level(seconds: F64) -> F64 { high_meters * eased(seconds / rise_seconds) }

pub fn falling_level(seconds: F64) -> F64 { high_meters * (1 - eased(seconds / fall_seconds)) }

fn eased(progress: F64) -> F64 { (1 - (progress.clamp(0.0, 1.0) * pi).cos()) / 2 }

// Water crosses the map's western edge at the speed of a wave, so that echoes from the estuary go
// out to sea and don't bounce back in.
pub fn meet_sea(edit water: Water, ground: [Height], sea_level: F64) {
  claim every cell: Cell {
    cell % grid.columns == 0 or water.depths[cell] == (old water).depths[cell]
  }

  for row in 0..grid.rows {
    cell = grid.cell_at(0, row)
    depth = to_meters(water.depths[cell])
    wanted_depth = max(sea_level - to_meters(ground[cell]), 0.0)
    wave_speed = (flow.gravity * max(depth, wanted_depth)).sqrt()
    share = wave_speed * flow.step_seconds / grid.cell_meters
    water.trade_with_sea(cell, to_liters((wanted_depth - depth) * share))
  }
}

// Water seeps through the ground to and from the sea, and takes each cell this share of the way to
// its low-water depth. That dries flooded fields and fills new cuts. It also spares the player a
// real ebb, which takes many times as long as the flood.
pub fn seep(edit water: Water, ground: [Height], share: F64) {
  for cell in 0..grid.cell_count {
    lacking = max(-ground[cell], 0) - water.depths[cell]
    if lacking == 0 { continue }

    // With a share alone, the last of the water would never go.
    most = to_liters((to_meters(lacking).abs() + 0.1) * share)
    water.trade_with_sea(cell, lacking.clamp(-most, most))
  }
}

// Does all at once what seepage does in time, and leaves the water as it lies when the tide is out.
pub fn settle(edit water: Water, ground: [Height]) {
  claim every cell: Cell { water.depths[cell] == max(-ground[cell], 0) }

  for cell in 0..grid.cell_count {
    water.trade_with_sea(cell, -ground[cell] - water.depths[cell])
  }
}

// The cells of a column that the sea reaches first as it rises, a meter at a time, which leaves out
// any landlocked pond. If it can't get that far, they're the whole column.
pub fn way_across(ground: [Height], column: Column) -> List<Cell> {
  across = List.filled_by(grid.rows, row => grid.cell_at(column, row))
  for meters in [0.0, 1.0, 2.0, high_meters] {
    is_reached = reach(ground, to_liters(meters))
    way = across.filter(cell => is_reached[cell])
    if not way.is_empty() { return way }
  }

  across
}

// For each cell, whether a sea that stood at this level would cover it.
fn reach(ground: [Height], level: i32) -> List<Bool> {
  var is_reached = List.filled(grid.cell_count, false)
  var to_try = List.filled_by(grid.rows, row => (0, row))
  while to_try.pop() is some((column, row)) {
    if not (0 <= column < grid.columns and 0 <= row < grid.rows) { continue }
    cell = grid.cell_at(column, row)
    if is_reached[cell] or ground[cell] >= level { continue }

    is_reached[cell] = true
    to_try.extend([(column - 1, row), (column + 1, row), (column, row - 1), (column, row + 1)])
  }

  is_reached
}
