import vectors { vec2 }
import ./estuary { Estuary }

// The water is a meter deep, but for one cell.
fn pond(column: grid.Column, row: grid.Row, liters: i32) -> Water {
  odd = grid.cell_at(column, row)
  Estuary(List.filled_by(grid.cell_count, cell => if cell == odd {
    -liters
  } else {
    -100_000
  })).water
}

fn cells_by_bank(water: Water) -> List<(Int, Int)> {
  List
    .filled_by(grid.cell_count, cell => (cell % grid.columns, cell / grid.columns))
    .filter(((column, row)) => is_by_bank(water, grid.cell_at(column, row)))
}

fn block(west: Int, north: Int, side: Int) -> List<(Int, Int)> {
  List.filled_by(side * side, k => (west + k % side, north + k / side))
}

test "a bank is under 30 cm of water, and within two cells each way" {
  expect cells_by_bank(pond(100, 50, 29_999)) == block(98, 48, 5)
  expect cells_by_bank(pond(100, 50, 30_000)) == []
}

test "only cells on the map count as a bank, and a row doesn't run on into the next" {
  expect cells_by_bank(pond(319, 0, 0)) == block(317, 0, 3)
  expect cells_by_bank(pond(0, 143, 0)) == block(0, 141, 3)
}

// The sea has been running into a pond for long enough to raise a front, and a surfer is up on it.
fn caught_wave() -> (Estuary, Surfer) {
  var river = Estuary(List.filled(grid.cell_count, -100_000))
  expect river.let_sea_in()
  var rider = Surfer(vec2(605.0, 705.0))
  while not rider.is_riding() {
    expect river.phase is :flood and so_far(rider) is none and Ending.of(rider) is :no_ride
    river.step()
    rider.step(river, vec2(0.0, 0.0))
  }

  (river, rider)
}

test "a ride that outlasts the tide has faded, and a fall is judged by the water at its own step" {
  set_time_limit(5m)
  (river, rider) = caught_wave()
  expect so_far(rider) is none and Ending.of(rider) is :wave_faded

  deep = Estuary(river.mud.heights)
  dry = Estuary(List.filled(grid.cell_count, 0))
  for (at_fall, later, wanted) in [(deep, dry, Ending.wave_faded), (dry, deep, Ending.hit_bank)] {
    var fallen = copy rider
    for estuary in [at_fall, later] {
      fallen.step(estuary, vec2(0.0, 0.0))
      expect so_far(fallen) == wanted
    }
  }
}
