import ./mud { Height }

test "with no river to wait in, the surfers wait on the lowest ground" {
  dry = Mud(List.filled_by(grid.cell_count, cell => if cell / grid.columns == 30 {
    100_000
  } else {
    300_000
  }))

  expect places(dry, 6).all(place => place.y == 305)
}

// The ground is in decimeters. A straight river fills rows 60 to 79, and has a bar across it
// between the lineup and the sea. The fields on either side are above any tide.
type Bed = Int where -30 <= it <= 25
type PondRow = Int where 0 <= it < 58
data Pond { is_south: Bool, row: PondRow, breadth: u8, floor: Bed }

fn straight_river(bed: Bed, bar: Bed, ponds: [Pond]) -> Mud {
  natural: List<Height> = List.filled_by(grid.cell_count, cell => {
    is_river = 60 <= cell / grid.columns < 80
    i32(10_000 * (if not is_river { 35 } else if cell % grid.columns == 40 { bar } else { bed }))
  })

  var floors = Map<Int, Bed>()
  for pond in ponds {
    for row in pond.row..=min(pond.row + Int(pond.breadth), 58) {
      floors[if pond.is_south { row + 81 } else { row }] = pond.floor
    }
  }

  // The ponds' mud is spread over the fields upstream.
  var ground = Mud(natural)
  for row, floor in floors {
    for column in 70..100 {
      ground.dredge(grid.cell_at(column, row), i32(10_000 * (35 - floor)))
    }

    for column in 100..grid.columns { ground.dump(grid.cell_at(column, row), ground.barge) }
    expect ground.heights[grid.cell_at(99, row)] == 10_000 * floor
  }

  ground
}

test "the surfers wait in the river, however it's shoaled and whatever ponds lie beside it" (
  bed: Bed,
  bar: Bed,
  ponds: List<Pond>,
) {
  set_time_limit(5m)
  found = places(straight_river(bed, bar, ponds), 6)
  expect found.all(place => 600 < place.y < 800)
  expect found == places(straight_river(bed, bed, []), 6)
}
