test "at low water the river holds what its bed does, and a tide floods the land from the sea" {
  // A ditch one meter deep runs the length of the map, through land that's 2.1 m high.
  var ditch = Estuary(List.filled_by(grid.cell_count, cell => if cell < grid.columns {
    -100_000
  } else {
    210_000
  }))

  low = Tally.of(ditch)
  expect low == Tally { sea: water.total_liters - 27_000_000, river: 27_000_000, land: 0 }

  expect ditch.let_sea_in()
  for _ in 0..400 { ditch.step() }
  high = Tally.of(ditch)
  expect high.land > 1_000_000 and high.sea < low.sea - high.land
}
