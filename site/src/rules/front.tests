const bore = Front { depth: 150_000, drop_east: 90_000, drop_south: 0, rise: 9_000 }

test "a front is rideable only if it's deep enough, steep enough and moving upstream" {
  expect bore.is_rideable() and bore.speed() == 5.0
  expect Front { ..bore, drop_east: 70_000 }.is_rideable()
  expect not Front { ..bore, drop_east: 69_999 }.is_rideable()
  expect Front { ..bore, drop_east: 42_000, drop_south: -56_000 }.is_rideable()
  expect not Front { ..bore, depth: 29_999 }.is_rideable()
}

test "an echo, a standing wave, a wave that runs across and a wave's back are not rideable" {
  expect not Front { ..bore, drop_east: -90_000 }.is_rideable()
  expect not Front { ..bore, rise: 100 }.is_rideable()
  expect not Front { ..bore, drop_east: 0, drop_south: 90_000 }.is_rideable()
  expect not Front { ..bore, drop_east: -90_000, rise: -9_000 }.is_rideable()
}

test "a front has to move east at more than 1.25 meters a second" {
  creeping = Front { ..bore, rise: 2_250 }
  expect creeping.speed() == 1.25 and not creeping.is_rideable()
  expect Front { ..creeping, rise: 2_251 }.is_rideable()

  // Only three fifths of this one's speed is eastward.
  slanting = Front { ..bore, drop_east: 54_000, drop_south: 72_000, rise: 3_750 }
  expect slanting.speed() > 2 and not slanting.is_rideable()
  expect Front { ..slanting, rise: 3_751 }.is_rideable()
}

test "a cliff beside still water is no front at all" {
  pond = Estuary(List.filled_by(grid.cell_count, cell => if cell % columns < 5 {
    400_000
  } else {
    -100_000
  }))

  expect at(pond, grid.cell_at(5, 9))
    == Front { depth: 100_000, drop_east: 0, drop_south: 0, rise: 0 }
  expect not at(pond, 0).is_rideable() and not at(pond, grid.cell_count - 1).is_rideable()
}
