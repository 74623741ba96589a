// A straight river fills rows 70 to 79, a meter deep, between fields.
fn straight_river() -> Mud {
  Mud(List.filled_by(grid.cell_count, cell => if 70 <= cell / grid.columns < 80 {
    -100_000
  } else {
    300_000
  }))
}

// Fills in the river's bed with mud from the fields, except where it's to stay wet.
fn narrowed(stays_wet: fn(Column, Row) -> Bool) -> Mud {
  var ground = straight_river()
  for row in 70..80 {
    for column in 0..grid.columns {
      if stays_wet(column, row) { continue }
      ground.dredge(grid.cell_at(column, row - 70), 200_000)
      ground.dump(grid.cell_at(column, row), 200_000)
    }
  }

  ground
}

// The sea runs beside the stretch for ten columns.
test "a stretch is a pool if longer water runs beside half of it, and the river if beside less" {
  (length, first_rows) = each((20, List.filled(1, 70)), (21, [70, 75]))
  ground = narrowed(
    (column, row) => (row == 70 and column < 110) or (row == 75 and 100 <= column < 100 + length)
  )
  expect of_river(ground)[100].map(channel => channel.start) == first_rows
  expect of_sea(ground, 0)[100].map(channel => channel.start) == [70]
}

test "water that's narrowed and dredged is only the river if it reaches the head" {
  (last_column, is_river) = each((319, true), (318, false))
  var ground = narrowed((column, row) => row == 75 and 300 <= column <= last_column)
  for column in 300..=last_column { ground.dredge(grid.cell_at(column, 75), 1) }
  expect of_river(ground)[310].is_empty() != is_river
}
